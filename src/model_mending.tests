// The model's mending, which follows the rules in NOTES.md and README.md. Where the program keeps a
// little state and takes a piece at a time, this looks at each whole run between two characters.
//
// Its input has these stand-ins:
//
//     _  an omission            ~  a space that came out of a bracket        /  a phrase's edge
//     =  an omitted aside       ^  a line break that came out of a bracket
//     +  another omission that has white space in it
//     &  before an omission that starts with a comma, or whose first letter or digit is lowercase
//     @  before a required phrase that starts with a letter, and % before one with a digit

pub const margin_stand_ins = ascii_set("~^")
const omission_stand_ins = ascii_set("_=+")
const run_bytes = ascii_set(" \t\n,_=+&~^/@%")
const closers = `)]}”"'`

pub fn as_margin(space: Str) -> Text { space.replace(" ", "~").replace("\n", "^") }

pub fn without_edges(text: Str) -> Text { text.split_in(ascii_set("/@%")).list().join("") }

// This is the only letter beyond ASCII in the model's notices.
pub fn is_letter_or_digit(char: Char?) -> Bool {
  char is some('a'..='z' | 'A'..='Z' | '0'..='9' | 'é')
}

// `just_opened` is whether the last character that was printed is an opening bracket or quote.
// `goes_on` is whether a left-out phrase has shown that the last punctuation didn't end its
// sentence.
type Nesting { just_opened: Bool = false, goes_on: Bool = false, open_quotes: Set<Char> = Set() }

pub fn mended(text: Str) -> Text {
  var printed = "", nesting = Nesting {}, rest = text
  loop {
    after_run = rest.trim_start_chars(run_bytes)
    run = without_edges(rest[..rest.size - after_run.size])
    is_plain = run.find_in(omission_stand_ins) is none and run.find_in(margin_stand_ins) is none
    if may_end_sentence(printed) and run[..run.find_in_or_end(omission_stand_ins)].has('&') {
      nesting.goes_on = true
    }

    gap = if is_plain { run } else { mended_run(printed, run, after_run, nesting) }
    printed.add(gap)
    if not gap.is_empty() { nesting.just_opened = false }

    rest = after_run
    next = rest.next_char() else return printed
    nesting.just_opened = opens(printed, next, nesting)
    printed.push_char(next)
    if not is_closer(next) { nesting.goes_on = false }
    if next is not '"' | '\'' { continue }

    if not nesting.open_quotes.has(next) {
      if nesting.just_opened { nesting.open_quotes.add(next) }
    } else if not goes_on_as_word(char_at(rest, 0)) {
      _ = nesting.open_quotes.swap_remove(next)
    }
  }
}

fn mended_run(before: Str, run: Str, after: Str, nesting: Nesting) -> Text {
  typed = run.replace("&", "").split_in(omission_stand_ins).list()
  sides = List.filled_by(
    typed.size,
    at => without_padding(
      typed[at],
      is_padded_at_start: before.is_empty() or nesting.just_opened,
      is_padded_at_end: at == typed.size - 1 and needs_no_margin(after, nesting.open_quotes),
    ),
  )

  if sides.size == 1 { return sides[0] }
  if before.is_empty() or after.is_empty() { return "" }
  if sides[0].is_empty() and nesting.just_opened { return "" }
  if sides[sides.size - 1].is_empty() and starts_with_closing(after) { return "" }

  last = before[before.size - 1]
  follows_word = if may_end_sentence(before) {
    nesting.goes_on
  } else {
    not nesting.just_opened and not "!?:-".has(last)
  }

  is_comma_inside = sides[sides.size - 1] == ","
    and closers.contains("{char_at(after, 0) else ' '}")
    and needs_no_margin(after, nesting.open_quotes)
  if sides.find_where(side => side.has('\n')) is some(first) {
    has_comma = sides[first].cut('\n').0.has(',') and (first == 0 or follows_word)
    if is_comma_inside {
      return if has_comma or follows_word { "," } else { "" }
    }

    breaks = "\n".repeat(sides.map(side => side.count("\n")).max() else 0)
    indent = (sides.last_where(side => side.has('\n')) else "").cut_last('\n').1 else ""
    return if has_comma { ",{breaks}{indent}" } else { "{breaks}{indent}" }
  }

  if is_comma_inside {
    return if sides[0].has(',') or follows_word { "," } else { "" }
  }

  all = sides.join("")
  if sides[0].has(',') or (follows_word and all.has(',')) {
    return if all.trim_chars(",").is_empty() { "," } else { ", " }
  }

  is_fraction_next = after[0] == '.' and char_at(after, 1) is some('0'..='9' | '%')
  is_word_next = is_letter_or_digit(char_at(after, 0)) or after[0] == '$' or is_fraction_next
  is_parted_by_aside =
    run.has('=') and not nesting.just_opened and not ":-".has(last) and is_word_next
  are_two_numbers = run.has('+') and last.is_digit() and after[0].is_digit()
  if all.is_empty() and not is_parted_by_aside and not are_two_numbers { "" } else { " " }
}

// Straight after a sentence's end, even “ is a closing quote.
fn is_closer(c: Char) -> Bool { "{closers}“".contains("{c}") }

fn may_end_sentence(text: Str) -> Bool {
  last = text.char_list().last_where(c => not is_closer(c))
  last == '.' or (last is some('!' | '?') and not text.ends_with("!") and not text.ends_with("?"))
}

// A margin is padding before a comma and beside white space, so only one that ends the side counts.
fn without_padding(side: Str, is_padded_at_start: Bool, is_padded_at_end: Bool) -> Text {
  margin = side[side.trim_end_chars(margin_stand_ins).size..]
  gap = side.replace("~", "").replace("^", "")
  is_padding = if gap.is_empty() { is_padded_at_start } else { not gap.ends_with(",") }
  if margin.is_empty() or is_padding or is_padded_at_end { return gap }
  gap + if margin.has('^') { "\n" } else { " " }
}

fn needs_no_margin(after: Str, open_quotes: Set<Char>) -> Bool {
  first = char_at(after, 0) else return true
  if not starts_with_closing(after) { return false }
  if first is not '"' | '\'' { return true }

  // A quote that's followed by a space opens nothing, unless the space belongs to something else.
  words = after[..after.find_in_or_end(ascii_set("_=+&~^/@%"))].trim_end_chars(ascii_set(" \t\n,"))
  open_quotes.has(first) or char_at(words, 1) is some(' ' | '\t' | '\n' | ',')
}

fn starts_with_closing(text: Str) -> Bool {
  char_at(text, 0) is some('.' | '!' | '?' | ':' | ')' | ']' | '}' | '”' | '"' | '\'')
    and not goes_on_as_word(char_at(text, 1))
}

fn goes_on_as_word(next: Char?) -> Bool { is_letter_or_digit(next) or next is some('@' | '%') }

// Returns whether `next` is an opening bracket or quote, when it's printed after `before`.
fn opens(before: Str, next: Char, nesting: Nesting) -> Bool {
  if next is not '"' | '\'' | '“' { return next is '(' | '[' | '{' }

  last = before.bytes.last()
  is_led_up_to = nesting.just_opened or last is none | some(':' | '-')
  last is some(' ' | '\t' | '\n') or (is_led_up_to and not nesting.open_quotes.has(next))
}

fn char_at(text: Str, at: Int) -> Char? { text.first_bytes(8).char_list().get(at) }
