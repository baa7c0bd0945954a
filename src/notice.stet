// A notice as staff wrote it, with every phrase and wording that a version could use.

pub const separators = ascii_set(" \t\n,")

// What stands between words. It's the only text that mending may change.
pub type Gap = Text where it.bytes.all(byte => separators.has(byte))

pub type Score = Int where it >= 1

// Phrases are numbered from 0, in the order that their opening brackets are written.
pub type PhraseId = Size

pub type Part =
  | words(Text)  // It starts and ends with something other than a separator.
  | gap(Gap)
  | margin(Gap)  // white space that was typed just inside a bracket of the phrase beside it
  | phrase(Phrase)

pub data Wording { score: Score, parts: List<Part> }

// The first wording is the full one, and the rest are its alternatives. The phrases that are nested
// in them have the ids between `id` and `end`.
pub data Phrase {
  id: PhraseId,
  end: PhraseId,
  line: Int,
  is_optional: Bool,
  wordings: List<Wording>,
} where wordings.size > 0

pub data Dependency { phrase: PhraseId, needs: PhraseId }

pub data Notice { parts: List<Part>, dependencies: List<Dependency> }
