// Makes pasted text plain before it's parsed. Word processors and mail programs add a byte-order
// mark, have their own line breaks, and type no-break spaces and the like, which look like plain
// ones.

// The text is the original, character for character, except that each line or paragraph separator
// has become a line feed, and a space may have become plain.
spec fn has_same_words(text: [u8], original: [u8]) -> Bool {
  now = utf8_chars(text)
  was = utf8_chars(original)
  now.size == was.size and every at, code in was {
    if code is 0x2028 | 0x2029 {
      now[at] == 0x0a
    } else {
      now[at] == code or (now[at] == 0x20 and is_unicode_space(code))
    }
  }
}

// These are Unicode's space separators, apart from the plain space.
spec fn is_unicode_space(code: Int) -> Bool {
  code is 0xa0 | 0x1680 | 0x2000..=0x200a | 0x202f | 0x205f | 0x3000
}

pub fn made_plain(source: Str) -> Text {
  with_plain_characters(source.trim_prefix("\u{feff}").replace("\r\n", "\n"))
}

// A line or paragraph separator is made plain everywhere. A space is made plain only where it may
// have to be skipped, moved or mended, so that one in the middle of "10 am" still holds it
// together.
pub fn with_plain_characters(text: Str) -> Text {
  claim has_same_words(result.bytes, text.bytes)

  chars = text.char_list().map(c => if c is '\u{2028}' | '\u{2029}' { '\n' } else { c })
  needs_plain = where_spaces_matter(chars)
  Text.from_chars(List.filled_by(chars.size, at => if needs_plain[at] {
    plain_space(chars[at])
  } else {
    chars[at]
  }))
}

fn plain_space(c: Char) -> Char {
  if c.is_space() and c >= '\u{a0}' { ' ' } else { c }
}

// Returns whether each character is in a wording's heading, or has only white space and commas
// between it and a heading, a boundary or an end of the notice.
fn where_spaces_matter(chars: [Char]) -> List<Bool> {
  claim result.size == chars.size

  var matters = List.filled(chars.size, false)
  var follows_boundary = true, place = Place.text
  for at, c in chars {
    follows_boundary =
      place is :heading or is_boundary(c) or (follows_boundary and is_space_or_comma(c))
    matters[at] = follows_boundary
    place = place_after(place, c)
  }

  var precedes_boundary = true
  for at, c in reverse chars {
    precedes_boundary = is_boundary(c) or (precedes_boundary and is_space_or_comma(c))
    if precedes_boundary { matters[at] = true }
  }

  matters
}

// The parser can't say where the headings are, since it knows only plain spaces, and can't get
// through a heading until this has run. Finding them takes little, and any mistake is left for the
// parser.
type Place = text | escape | heading

table place_after(place: Place, c: Char) -> Place {
  :text    | '[' or '{' or '|' => :heading
  :text    | '\\'              => :escape
  :heading | ':'               => :text
  :heading | _                 => :heading
  else                         => :text
}

// A delimiter, or a line break, since a one-line version drops the white space around that.
fn is_boundary(c: Char) -> Bool { c is '[' | ']' | '{' | '}' | '|' | '\\' | '\n' }

fn is_space_or_comma(c: Char) -> Bool { c.is_space() or c == ',' }

expect made_plain("\u{a0}a\u{a0}b,\u{a0}[1\u{a0}#n:\u{a0}\u{a0}c:\u{a0}d\u{a0}]")
  == " a\u{a0}b, [1 #n:  c:\u{a0}d ]"

expect made_plain("\\[a\u{a0}b\\] c") == "\\[a\u{a0}b\\] c"
