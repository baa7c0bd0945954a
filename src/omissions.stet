// Guesses, from the text of a phrase that's left out, how the words on either side of it stand.
import unicode
import ./characters { first_char, is_letter_or_digit, is_lowercase }
import ./notice { Part, Phrase }

// What mending has to know about the phrases that are left out of one gap.
pub data Omission {
  has_space: Bool = false,
  is_aside: Bool = false,
  continues_sentence: Bool = false,
}

// Only a gap's first phrase says whether the sentence goes on, so that isn't merged.
pub fn Omission.merged(self, other: Omission) -> Omission {
  Omission { has_space: @has_space or other.has_space, is_aside: @is_aside or other.is_aside }
}

// An aside shows that the word before it is a whole one. It starts with punctuation and then a
// space, as ", rear door" does, or it has a space and punctuation at both ends, as "(rear door)"
// does. Any other phrase may be part of a word, like the ":00 to 9:30" that's left out of "9am".
pub fn omission_of(phrase: Phrase) -> Omission {
  var text = ""
  add_as_typed(edit text, phrase.wordings[0].parts)
  (lead, rest) = unicode.split_prefix_where(text, c => not is_letter_or_digit(c))
  is_enclosed = not lead.is_empty() and not is_letter_or_digit(rest.char_list().last())
  Omission {
    has_space: has_space(text),
    is_aside: has_space(lead) or (is_enclosed and has_space(rest)),
    continues_sentence: lead.starts_with(",") or is_lowercase(first_char(rest)),
  }
}

fn has_space(text: Str) -> Bool { text.chars.any(c => c.is_space()) }

fn add_as_typed(edit text: Text, parts: [Part]) {
  for part in parts {
    match part {
      :words(words) => text.add(words.text)
      :gap(gap) | :margin(gap) => text.add(gap)
      :phrase(phrase) => add_as_typed(edit text, phrase.wordings[0].parts)
    }
  }
}
