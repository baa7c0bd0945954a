// Reads the punctuation on either side of a gap: how the text that has been printed ends, and how
// the next words start.
import unicode
import ./characters { first_char, is_digit, is_letter_or_digit }
import ./notice { Gap, Words }
import ./omissions { Omission }
import ./spelling

pub type Ending =
  | nothing
  | opening     // an opening bracket or quote, which no space should follow
  | maybe_stop  // as in `St.` or `(no ID!)`, until a left-out phrase shows a stop or a word
  | stop        // a sentence's end, which no stray comma should follow
  | pause       // a semicolon or an ellipsis, which is a stop that ends no sentence
  | link        // a dash, a colon or the like, which is a stop that may join two words
  | word

pub type Start =
  | closer               // a closing bracket or quote
  | closing_punctuation  // one of . ! ? : ; …
  | unclear_quote        // a straight quote that could open a quotation as well as close one
  | other

// All that mending remembers of the text that has been printed. It's part of the Mender, so read
// the warning there before you change it, or the cases of Ending.
pub data Tail {
  ending: Ending = :nothing,
  ends_in_digit: Bool = false,
  open_quotes: OpenQuotes = OpenQuotes {},
}

// A straight quote looks the same at both ends, so these are the ones that have to be tracked.
pub data OpenQuotes { double: Bool = false, single: Bool = false }

pub spec fn Ending.suits(self, last: Char) -> Bool {
  spelling.may_open(last)
    or (self is not :nothing | :opening and (self is :link) == spelling.is_link(last))
}

// Brings the tail up to date with a gap and the words that are printed after it.
pub fn Tail.follow(edit self, gap: Gap, words: Words) {
  claim if spelling.last_char(words.text) is some(last) { @ending.suits(last) }
  claim @ends_in_digit == (spelling.last_char(words.text) is some(last) and unicode.is_digit(last))

  printed = gap + words.text
  var rest: Str = printed, is_after_space = false
  while rest.next_char() is some(c) {
    invariant if rest.is_empty() and spelling.last_char(printed) is some(last) {
      @ending.suits(last)
    }

    may_open =
      is_after_space or (@ending is :nothing | :opening | :link and not @open_quotes.has(c))
    if is_straight_quote(c) {
      @open_quotes.follow(c, may_open, next: first_char(rest) else words.next)
    }

    @ending = @ending.after(c, may_open)
    is_after_space = c.is_space()
  }

  @ends_in_digit = ends_with_digit(words.text)
}

// The first phrase that's left out after what may be a stop shows whether the sentence goes on.
pub fn Tail.settle_stop(edit self, omission: Omission) {
  if @ending is :maybe_stop {
    @ending = if omission.continues_sentence { :word } else { :stop }
  }
}

// Only its place tells whether a quote opens: “ starts an English quotation, and ends a German one.
fn Ending.after(self, c: Char, may_open: Bool) -> Ending {
  // No quote opens straight after a stop, so the “ of „Hallo!“ closes too.
  if self is :maybe_stop | :stop and (is_closer(c) or c is '“' | '‘' | '«') { return :maybe_stop }

  match c {
    '(' | '[' | '{' | '¿' | '¡' => :opening
    '"' | '\'' | '“' | '‘' | '«' => if may_open { :opening } else { :word }
    '.' => :maybe_stop
    '!' | '?' => :stop
    ';' | '…' => :pause
    ':' | '-' | '–' | '—' | '•' | '*' => :link
    else => :word
  }
}

fn OpenQuotes.has(self, c: Char) -> Bool { (c == '"' and @double) or (c == '\'' and @single) }

// The apostrophe in "it's" neither closes a quotation nor opens one.
fn OpenQuotes.follow(edit self, quote: Char, may_open: Bool, next: Char?) {
  edit is_open = if quote == '"' { @double } else { @single }
  is_open = if is_open { is_letter_or_digit(next) } else { may_open }
}

pub fn start_of(words: Words, open_quotes: OpenQuotes) -> Start {
  claim if result is not :other { spelling.ahead(words).may_be_closing() }

  var rest: Str = words.text
  first = rest.next_char() else return :other
  if first is not '.' | '!' | '?' | ':' | ';' | '…' and not is_closer(first) { return :other }

  // The period of ".5" and the quote of "'tis" belong to what follows them, so they close nothing.
  second = first_char(rest)
  if is_letter_or_digit(second else words.next) { return :other }
  if not is_closer(first) { return :closing_punctuation }
  if not is_straight_quote(first) or open_quotes.has(first) { return :closer }

  // A quote opens nothing before a space or a comma. If it's last, it may open the next phrase.
  if second is some(c) and (c.is_space() or c == ',') { :closer } else { :unclear_quote }
}

// "$5" and ".5" are words too, but the dash of "10–2" belongs to both its neighbors.
pub fn starts_like_a_word(words: Words) -> Bool {
  var rest: Str = words.text
  first = rest.next_char() else return false
  is_letter_or_digit(first)
    or first is '$' | '€' | '£' | '#'
    or (first == '.' and is_digit(first_char(rest) else words.next))
}

// A closing bracket, or a quote that may be a closing one.
fn is_closer(c: Char) -> Bool { c is ')' | ']' | '}' | '”' | '’' | '»' | '"' | '\'' }

fn is_straight_quote(c: Char) -> Bool { c is '"' | '\'' }

fn ends_with_digit(text: Str) -> Bool {
  var rest = text
  is_digit(rest.next_back())
}
