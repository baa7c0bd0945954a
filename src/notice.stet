// A notice as staff wrote it, with every phrase and wording that a version could use.

pub const separators = ascii_set(" \t\n,")

// What stands between words. It's the only text that mending may change.
pub type Gap = Text where it.bytes.all(byte => separators.has(byte))

pub type Score = Int where it >= 1

// Phrases are numbered from 0, in the order that their opening brackets are written.
pub type PhraseId = Size

// `text` starts and ends with something other than a separator. If it's typed straight against a
// required phrase, `next` starts that phrase's first wording, in full and with its white space.
pub data Words { text: Text, next: Char? = none }
  where text.size > 0 and not separators.has(text[0]) and not separators.has(text[text.size - 1])

pub type Part =
  | words(Words)
  | gap(Gap)
  | margin(Gap)  // white space that was typed just inside a bracket, or that starts a later wording
  | phrase(Phrase)

pub table MarkKind | word: Str {
  only             | "only"
  except           | "not"
  always           | "always"
}

// One channel that a heading names. `not @banner @text` is two of these.
pub data ChannelMark { kind: MarkKind, channel: Text }

pub data Wording { score: Score, marks: List<ChannelMark> = [], parts: List<Part> }

pub fn Wording.is_for(self, channel: Str) -> Bool {
  // No `not` names the channel, and if there's an `only`, it does.
  claim result == every mark in @marks {
    match mark.kind {
      :except => mark.channel != channel
      :only => any other in @marks { other.kind is :only and other.channel == channel }
      :always => true
    }
  }

  if @has_mark(:except, channel) { return false }
  @has_mark(:only, channel) or not @marks.any(mark => mark.kind is :only)
}

fn Wording.has_mark(self, kind: MarkKind, channel: Str) -> Bool {
  @marks.any(mark => mark.kind == kind and mark.channel == channel)
}

// The first wording is the full one, and the rest are its alternatives. The phrases that are nested
// in them have the ids between `id` and `end`.
pub data Phrase {
  id: PhraseId,
  end: PhraseId,
  line: Int,
  is_optional: Bool,
  wordings: List<Wording>,
} where wordings.size > 0

pub fn Phrase.is_for(self, channel: Str) -> Bool {
  @wordings.any(wording => wording.is_for(channel))
}

// Mending goes by `is_optional` alone, in every channel.
pub fn Phrase.is_optional_in(self, channel: Str) -> Bool {
  claim result
    == (@is_optional
      and every mark in @wordings[0].marks { mark.kind is not :always or mark.channel != channel })

  @is_optional and not @wordings[0].has_mark(:always, channel)
}

pub data Dependency { phrase: PhraseId, needs: PhraseId }

pub data Notice { parts: List<Part>, dependencies: List<Dependency> }

pub fn line_of(parts: [Part], id: PhraseId) -> Int? {
  for part in parts {
    :phrase(phrase) = part else continue
    if phrase.id == id { return phrase.line }
    for wording in phrase.wordings {
      if line_of(wording.parts, id) is some(line) { return line }
    }
  }

  none
}

pub spec fn names_a_channel(parts: [Part]) -> Bool {
  any part in parts {
    part is :phrase(phrase) and any wording in phrase.wordings {
      wording.marks.size > 0 or names_a_channel(wording.parts)
    }
  }
}

// Some mark, on any wording at any depth, has exactly this name.
pub spec fn is_in_a_mark(parts: [Part], channel: Str) -> Bool {
  any part in parts {
    part is :phrase(phrase) and any wording in phrase.wordings {
      (any mark in wording.marks { mark.channel == channel })
        or is_in_a_mark(wording.parts, channel)
    }
  }
}

pub fn has_channel_marks(parts: [Part]) -> Bool {
  claim result == names_a_channel(parts)

  for part in parts {
    :phrase(phrase) = part else continue
    for wording in phrase.wordings {
      if not wording.marks.is_empty() or has_channel_marks(wording.parts) { return true }
    }
  }

  false
}

pub fn channels_in_marks(parts: [Part]) -> Set<Text> {
  claim every name: Text { result.has(name) == is_in_a_mark(parts, name) }

  var names = Set<Text>()
  for part in parts {
    :phrase(phrase) = part else continue
    for wording in phrase.wordings {
      names.extend(wording.marks.map(mark => mark.channel))
      names.add_all(channels_in_marks(wording.parts))
    }
  }

  names
}

// A phrase that can't appear in a channel needs nothing there, and its needs would only slow the
// search.
pub fn Notice.with_needs_for(self, channel: Str) -> Notice {
  claim result.parts == @parts
  claim every need in result.dependencies { @dependencies.has(need) }
  claim every need in @dependencies {
    if may_appear(@parts, channel, need.phrase) { result.dependencies.has(need) }
  }

  var possible = Set<PhraseId>()
  add_phrases_for(edit possible, @parts, channel)
  Notice { ..self, dependencies: @dependencies.filter(need => possible.has(need.phrase)) }
}

// The phrase has a wording for the channel, and every wording around it is for the channel too.
pub spec fn may_appear(parts: [Part], channel: Str, id: PhraseId) -> Bool {
  any part in parts {
    part is :phrase(phrase) and any wording in phrase.wordings {
      wording.is_for(channel) and (phrase.id == id or may_appear(wording.parts, channel, id))
    }
  }
}

fn add_phrases_for(edit ids: Set<PhraseId>, parts: [Part], channel: Str) {
  claim every id: PhraseId {
    ids.has(id) == ((old ids).has(id) or may_appear(parts, channel, id))
  }

  for part in parts {
    :phrase(phrase) = part else continue
    spec earlier = ids
    for index, wording in phrase.wordings {
      invariant every id: PhraseId {
        ids.has(id)
          == (earlier.has(id) or any done in phrase.wordings[..index] {
            done.is_for(channel) and (phrase.id == id or may_appear(done.parts, channel, id))
          })
      }

      if not wording.is_for(channel) { continue }

      ids.add(phrase.id)
      add_phrases_for(edit ids, wording.parts, channel)
    }
  }
}

// What the search relies on: ids go up through the notice, and no dependency is past its end.
pub spec fn Notice.is_well_numbered(self) -> Bool {
  are_in_order(@parts) and every dependency in @dependencies {
    reaches(@parts, dependency.phrase) and reaches(@parts, dependency.needs)
  }
}

pub spec fn reaches(parts: [Part], id: Int) -> Bool {
  any part in parts { part is :phrase(phrase) and id < phrase.end }
}

pub spec fn are_in_order(parts: [Part]) -> Bool {
  (every part in parts {
    if part is :phrase(phrase) { holds_its_ids(phrase) }
  })
    and every later in 0..parts.size {
      every earlier in 0..later {
        if parts[earlier] is :phrase(a) and parts[later] is :phrase(b) { a.end <= b.id }
      }
    }
}

pub spec fn holds_its_ids(phrase: Phrase) -> Bool {
  phrase.id < phrase.end and every wording in phrase.wordings {
    are_in_order(wording.parts) and are_between(wording.parts, phrase.id + 1, phrase.end)
  }
}

pub spec fn are_between(parts: [Part], first: Int, end: Int) -> Bool {
  every part in parts {
    if part is :phrase(phrase) { first <= phrase.id and phrase.end <= end }
  }
}
