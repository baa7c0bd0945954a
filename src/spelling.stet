// What mending may and may not do to a text. It's only for claims, and doesn't rely on the Mender.
import unicode
import ./characters { is_letter_or_digit }
import ./mend { Piece }
import ./notice { Words, separators }
import ./omissions { Omission }

// The text is each run of words in turn, once and unchanged, with a fair gap before it and at the
// end.
pub spec fn spells(text: [u8], pieces: [Piece]) -> Bool {
  any end in 0..=text.size {
    spells_words(text[..end], pieces) and is_fair_gap(text[end..], since_words(pieces), Ahead {})
  }
}

pub spec fn spells_words(text: [u8], pieces: [Piece]) -> Bool {
  last = pieces.last() else return text.is_empty()
  earlier = pieces[..pieces.size - 1]
  :words(words) = last else return spells_words(text, earlier)

  start = text.size - words.text.size
  start >= 0 and text[start..] == words.text.bytes and any end in 0..=start {
    spells_words(text[..end], earlier)
      and is_fair_gap(text[end..start], since_words(earlier), ahead(words))
  }
}

// The last character of the latest run of words, and what has been typed after it.
pub spec data Typed {
  last: Char? = none,
  gap: [u8] = [],
  has_margin: Bool = false,
  has_omission: Bool = false,
  omitted: Omission = Omission {},
}

pub spec fn since_words(pieces: [Piece]) -> Typed {
  last = pieces.last() else return Typed {}
  followed_by(since_words(pieces[..pieces.size - 1]), last)
}

pub spec fn followed_by(typed: Typed, piece: Piece) -> Typed {
  match piece {
    :words(words) => Typed { last: last_char(words.text) }
    :gap(gap) => Typed { ..typed, gap: typed.gap + gap.bytes }
    :margin(margin) => Typed { ..typed, has_margin: typed.has_margin or not margin.is_empty() }
    :omission(omission) => Typed {
      ..typed,
      has_omission: true,
      omitted: Omission {
        has_space: typed.omitted.has_space or omission.has_space,
        is_aside: typed.omitted.is_aside or omission.is_aside,
      },
    }
  }
}

// The two characters that are typed after a gap. The second may start a required phrase.
pub spec data Ahead { first: Char? = none, second: Char? = none }

pub spec fn ahead(words: Words) -> Ahead {
  Ahead { first: first_char(words.text), second: second_char(words.text) else words.next }
}

pub spec fn Ahead.may_be_closing(self) -> Bool {
  @first is some(first) and may_close(first) and not is_letter_or_digit(@second)
}

pub spec fn is_fair_gap(gap: [u8], typed: Typed, next: Ahead) -> Bool {
  (every byte in gap { separators.has(byte) })
    and is_only_mended_at_omissions(gap, typed)
    and keeps_words_apart(gap, typed, next)
    and splits_no_word(gap, typed, next)
}

// Where nothing is left out, a gap is printed as it was typed, and at most a margin is added.
pub spec fn is_only_mended_at_omissions(gap: [u8], typed: Typed) -> Bool {
  typed.has_omission
    or if typed.has_margin { typed.gap.is_prefix_of(gap) } else { gap == typed.gap }
}

// A gap may close up only after an opening bracket or quote, or before closing punctuation.
pub spec fn keeps_words_apart(gap: [u8], typed: Typed, next: Ahead) -> Bool {
  last = typed.last else return true
  first = next.first else return true
  if may_open(last) or next.may_be_closing() { return true }

  is_across_aside = typed.omitted.is_aside and not is_link(last) and is_letter_or_digit(first)
  is_spaced = not typed.gap.is_empty() or typed.has_margin or is_between_numbers(typed, next)
  (if has_white_space(typed.gap) { has_white_space(gap) })
    and if is_spaced or is_across_aside { not gap.is_empty() }
}

pub spec fn splits_no_word(gap: [u8], typed: Typed, next: Ahead) -> Bool {
  gap.is_empty()
    or not typed.gap.is_empty()
    or typed.has_margin
    or typed.omitted.is_aside
    or is_between_numbers(typed, next)
}

// A space was left out from between two digits.
spec fn is_between_numbers(typed: Typed, next: Ahead) -> Bool {
  typed.omitted.has_space
    and (typed.last is some(last) and unicode.is_digit(last))
    and (next.first is some(first) and unicode.is_digit(first))
}

pub spec fn has_white_space(gap: [u8]) -> Bool {
  any byte in gap { byte != ',' }
}

pub spec fn may_open(c: Char) -> Bool {
  c is '(' | '[' | '{' | '“' | '‘' | '«' | '¿' | '¡' | '"' | '\''
}

spec fn may_close(c: Char) -> Bool {
  c is '.' | '!' | '?' | ':' | ';' | '…' | ')' | ']' | '}' | '”' | '’' | '»' | '"' | '\''
}

pub spec fn is_link(c: Char) -> Bool { c is ':' | '-' | '–' | '—' | '•' | '*' }

pub fn first_char(text: Str) -> Char? {
  var rest = text
  rest.next_char()
}

fn second_char(text: Str) -> Char? {
  var rest = text
  _ = rest.next_char()
  rest.next_char()
}

pub fn last_char(text: Str) -> Char? {
  var rest = text
  rest.next_back()
}
