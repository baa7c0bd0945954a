// How a version's lines are printed, once it has been mended.
import ./notice { Words }

const white_space = ascii_set(" \t\n")

pub type Layout = as_typed | one_line

pub spec fn Layout.printed(self, text: [u8]) -> [u8] {
  if self is :one_line { with_bars(text) } else { text }
}

// A bar stands in for each line break and all the white space around it, unless the line ends with
// a comma.
spec fn with_bars(text: [u8]) -> [u8] {
  claim not result.has('\n')

  end = text.find('\n') else return text
  line = text[..end].trim_end_chars(white_space)
  joint = if line.last() == ',' { " " } else { " | " }
  rest = text[end + 1..].trim_start_chars(white_space)
  line + joint + with_bars(rest)
}

// No word or comma is lost, moved or made up.
pub proof fn bars_replace_only_white_space(text: [u8]) {
  claim without_spacing(with_bars(text)) == without_spacing(text)
  decreases text.size

  if text.find('\n') is some(end) {
    line = text[..end].trim_end_chars(white_space)
    rest = text[end + 1..].trim_start_chars(white_space)
    space = text[line.size..text.size - rest.size]
    prove without_spacing(space).is_empty()
    bars_replace_only_white_space(rest)
  }
}

spec fn without_spacing(text: [u8]) -> [u8] {
  text.filter(byte => not white_space.has(byte) and byte != '|')
}

// Two texts can be laid out separately unless they share a run of white space, or the second may
// start with a line break that follows the first's comma.
pub spec fn meet_cleanly(before: [u8], after: [u8]) -> Bool {
  before.is_empty()
    or after.is_empty()
    or before[before.size - 1] is not ' ' | '\t' | '\n' | ','
    or after[0] is not ' ' | '\t' | '\n' | ','
}

pub proof fn prints_in_parts(layout: Layout, before: [u8], after: [u8]) {
  require meet_cleanly(before, after)
  claim layout.printed(before + after) == layout.printed(before) + layout.printed(after)

  bars_in_parts(before, after)
}

proof fn bars_in_parts(before: [u8], after: [u8]) {
  require meet_cleanly(before, after)
  claim with_bars(before + after) == with_bars(before) + with_bars(after)
  decreases before.size

  if before.find('\n') is some(end) {
    rest = before[end + 1..].trim_start_chars(white_space)
    prove (before + after)[end + 1..].trim_start_chars(white_space) == rest + after
    bars_in_parts(rest, after)
  } else if after.find('\n') is some(end) {
    prove (before + after)[..before.size + end].trim_end_chars(white_space)
      == before + after[..end].trim_end_chars(white_space)
  }
}

pub proof fn keeps_words(layout: Layout, text: [u8], words: Words) {
  require text.contains(words.text)
  claim layout.printed(text).contains(layout.printed(words.text.bytes))

  if text.find_bytes(words.text) is some(start) {
    (before, inside, after) = (text[..start], words.text.bytes, text[start + words.text.size..])
    prove text == before + inside + after
    prints_in_parts(layout, before, inside)
    prints_in_parts(layout, before + inside, after)
  }
}

pub fn Layout.apply(self, text: Str) -> Text {
  claim result.bytes == @printed(text.bytes)

  match self {
    :as_typed => text
    :one_line => on_one_line(text)
  }
}

// The search calls this for every draft's context, so a text that's printed as typed isn't copied.
pub fn Layout.length_of(self, text: Str) -> Int {
  claim result == @printed(text.bytes).char_count()

  match self {
    :as_typed => text.char_count()
    :one_line => on_one_line(text).char_count()
  }
}

fn on_one_line(text: Str) -> Text {
  claim result.bytes == with_bars(text.bytes)

  var joined = "", rest = text
  while rest.find('\n') is some(end) {
    invariant with_bars(text.bytes) == joined.bytes + with_bars(rest.bytes)

    line = rest[..end].trim_end_chars(white_space)
    joined.add(line)
    joined.add(if line.ends_with(",") { " " } else { " | " })
    rest = rest[end + 1..].trim_start_chars(white_space)
  }

  joined + rest
}
