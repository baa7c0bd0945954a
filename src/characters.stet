// Questions about single characters. Each takes an optional, since a text may have none.
import unicode

pub fn first_char(text: Str) -> Char? {
  var rest = text
  rest.next_char()
}

pub fn is_letter_or_digit(char: Char?) -> Bool {
  char is some(c) and (unicode.is_letter(c) or unicode.is_digit(c))
}

pub fn is_digit(char: Char?) -> Bool { char is some(c) and unicode.is_digit(c) }

pub fn is_lowercase(char: Char?) -> Bool { char is some(c) and unicode.is_lower(c) }
