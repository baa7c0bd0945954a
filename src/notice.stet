// A notice as staff wrote it, with every phrase and wording that a version could use.
//
// Throughout the code, a "mark" is an `only`, `not` or `always` in a wording's heading. A bracket,
// a brace, a bar or a backslash is a "delimiter", and a period or a quote is "punctuation". A whole
// Notice is called `marked`, as the spec calls it.

pub const separators = ascii_set(" \t\n,")

// What stands between words. It's the only text that mending may change.
pub type Gap = Text where it.bytes.all(byte => separators.has(byte))

pub type Score = Int where it >= 1

// Phrases are numbered from 0, in the order that their opening brackets are written.
pub type PhraseId = Size

// `text` starts and ends with something other than a separator. If it's typed straight against a
// required phrase, `next` starts that phrase's first wording, in full and with its white space.
pub data Words { text: Text, next: Char? = none }
  where text.size > 0 and not separators.has(text[0]) and not separators.has(text[text.size - 1])

pub type Part =
  | words(Words)
  | gap(Gap)
  | margin(Gap)  // white space that was typed just inside a bracket, or that starts a later wording
  | phrase(Phrase)

pub table MarkKind | word: Str {
  only             | "only"
  except           | "not"
  always           | "always"
}

// One channel that a heading names. `not @banner @text` is two of these.
pub data ChannelMark { kind: MarkKind, channel: Text }

pub data Wording { score: Score, marks: List<ChannelMark> = [], parts: List<Part> }

pub fn Wording.is_for(self, channel: Str) -> Bool {
  // No `not` names the channel, and if there's an `only`, it does.
  claim result == every mark in @marks {
    match mark.kind {
      :except => mark.channel != channel
      :only => any other in @marks { other.kind is :only and other.channel == channel }
      :always => true
    }
  }

  if @has_mark(:except, channel) { return false }
  @has_mark(:only, channel) or not @marks.any(mark => mark.kind is :only)
}

fn Wording.has_mark(self, kind: MarkKind, channel: Str) -> Bool {
  @marks.any(mark => mark.kind == kind and mark.channel == channel)
}

// The first wording is the full one, and the rest are its alternatives. The phrases that are nested
// in them have the ids between `id` and `end`.
pub data Phrase {
  id: PhraseId,
  end: PhraseId,
  line: Int,
  is_optional: Bool,
  wordings: List<Wording>,
} where wordings.size > 0

pub fn Phrase.is_for(self, channel: Str) -> Bool {
  @wordings.any(wording => wording.is_for(channel))
}

// Mending goes by `is_optional` alone, in every channel.
pub fn Phrase.is_optional_in(self, channel: Str) -> Bool {
  claim result
    == (@is_optional
      and every mark in @wordings[0].marks { mark.kind is not :always or mark.channel != channel })

  @is_optional and not @wordings[0].has_mark(:always, channel)
}

pub data Dependency { phrase: PhraseId, needs: PhraseId }

pub data Notice { parts: List<Part>, dependencies: List<Dependency> }

pub fn line_of(parts: [Part], id: PhraseId) -> Int? {
  for part in parts {
    :phrase(phrase) = part else continue
    if phrase.id == id { return phrase.line }
    for wording in phrase.wordings {
      if line_of(wording.parts, id) is some(line) { return line }
    }
  }

  none
}
