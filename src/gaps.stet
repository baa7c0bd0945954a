// Makes one gap of two: which comma is kept, and which white space.
import ./notice { Gap }
import ./punctuation { Ending }
import ./spelling { has_white_space }

// Makes one gap of those on either side of an omission. `ending` is that of the text before them.
pub fn close_up(ending: Ending, before: Gap, after: Gap) -> Gap {
  claim if before.is_empty() and after.is_empty() { result.is_empty() }
  claim if ending is not :nothing | :opening {
    result.is_empty() == (before.is_empty() and after.is_empty())
      and if has_white_space(before.bytes) or has_white_space(after.bytes) {
        has_white_space(result.bytes)
      }
  }

  if ending is :nothing or (ending is :opening and before.is_empty()) { return "" }
  if not keeps_comma(ending, before, after) { return merged_space(before, after) }
  if is_only_commas(before) and is_only_commas(after) { return "," }
  ",{merged_space(before, after)}"
}

// Closes up a gap that has just a comma between its omission and a closing quote or bracket. No
// white space may be left inside that, so the gap is mended as if it had no line break, for its
// comma alone.
pub fn close_up_before_closer(ending: Ending, before: Gap) -> Gap {
  unbroken = Gap.of(first_line(before) + last_line(before)) else panic("they're parts of a gap")
  if close_up(ending, unbroken, ",").has(',') { "," } else { "" }
}

// A comma from after the omission moves up only to a word, and a comma ends a line only if it was
// written at the end of one.
fn keeps_comma(ending: Ending, before: Gap, after: Gap) -> Bool {
  if before.has('\n') { return first_line(before).has(',') }
  (before.has(',') and not after.has('\n')) or (ending is :word and first_line(after).has(','))
}

// Two gaps or margins that meet give one space, or else the line breaks of the one that has more,
// and the last indent.
pub fn merged_space(before: Gap, after: Gap) -> Gap {
  claim result.is_empty() == (before.is_empty() and after.is_empty())
  claim result.is_empty() or has_white_space(result.bytes)

  if before.is_empty() and after.is_empty() { return "" }
  if not before.has('\n') and not after.has('\n') { return " " }

  breaks = "\n".repeat(max(before.count("\n"), after.count("\n")))
  indent = last_line(if after.has('\n') { after } else { before })
  "{breaks}{indent}"
}

fn is_only_commas(gap: Gap) -> Bool { gap.bytes.all(byte => byte == ',') }

fn first_line(text: Str) -> Str { text.cut('\n').0 }

fn last_line(text: Str) -> Str { text.cut_last('\n').1 else text }
