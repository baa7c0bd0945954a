// Pasted text often has no-break spaces and the like, which look like plain ones. Where they may
// have to be moved or mended, they're made plain. Elsewhere they stay, as in "10 am".
// Unicode's line and paragraph separators are made plain line breaks everywhere.

// The text is the original, character for character, except that each line or paragraph separator
// has become a line feed, and a space may have become plain.
spec fn has_same_words(text: [u8], original: [u8]) -> Bool {
  now = utf8_chars(text)
  was = utf8_chars(original)
  now.size == was.size and every at, code in was {
    if code is 0x2028 | 0x2029 {
      now[at] == 0x0a
    } else {
      now[at] == code or (now[at] == 0x20 and is_unicode_space(code))
    }
  }
}

// These are Unicode's space separators, apart from the plain space.
spec fn is_unicode_space(code: Int) -> Bool {
  code is 0xa0 | 0x1680 | 0x2000..=0x200a | 0x202f | 0x205f | 0x3000
}

pub fn made_plain(text: Str) -> Text {
  claim has_same_words(result.bytes, text.bytes)

  chars = text.char_list().map(c => if c is '\u{2028}' | '\u{2029}' { '\n' } else { c })
  is_beside = beside_marks(chars)
  Text.from_chars(List.filled_by(chars.size, at => if is_beside[at] {
    plain(chars[at])
  } else {
    chars[at]
  }))
}

fn plain(c: Char) -> Char {
  if c.is_space() and c >= '\u{a0}' { ' ' } else { c }
}

// Returns whether each character is in a wording's heading, or has only white space and commas
// between it and a heading, a mark, a line break or an end of the notice.
fn beside_marks(chars: [Char]) -> List<Bool> {
  claim result.size == chars.size

  var is_beside = List.filled(chars.size, false)
  var follows_mark = true, is_heading = false, is_escaped = false
  for at, c in chars {
    if c is '[' | '{' | '|' and not is_escaped { is_heading = true }
    follows_mark = is_heading or is_mark(c) or (follows_mark and is_separator(c))
    is_beside[at] = follows_mark
    if c == ':' { is_heading = false }
    is_escaped = c == '\\' and not is_escaped
  }

  var precedes_mark = true
  for at, c in reverse chars {
    precedes_mark = is_mark(c) or (precedes_mark and is_separator(c))
    if precedes_mark { is_beside[at] = true }
  }

  is_beside
}

// A line break counts, since a one-line version drops the white space around it.
fn is_mark(c: Char) -> Bool { c is '[' | ']' | '{' | '}' | '|' | '\\' | '\n' }

fn is_separator(c: Char) -> Bool { c.is_space() or c == ',' }

expect made_plain("\u{a0}a\u{a0}b,\u{a0}[1\u{a0}#n:\u{a0}\u{a0}c:\u{a0}d\u{a0}]")
  == " a\u{a0}b, [1 #n:  c:\u{a0}d ]"

expect made_plain("\\[a\u{a0}b\\] c") == "\\[a\u{a0}b\\] c"
