// What the marks of a whole notice say: which channels they name, and which phrases a channel can
// have.
import ./notice { Notice, Part, PhraseId }

// Some mark, on any wording at any depth, has exactly this name.
pub spec fn is_in_a_mark(parts: [Part], channel: Str) -> Bool {
  any part in parts {
    part is :phrase(phrase) and any wording in phrase.wordings {
      (any mark in wording.marks { mark.channel == channel })
        or is_in_a_mark(wording.parts, channel)
    }
  }
}

pub spec fn names_a_channel(parts: [Part]) -> Bool {
  any name: Text { is_in_a_mark(parts, name) }
}

pub fn channels_in_marks(parts: [Part]) -> Set<Text> {
  claim every name: Text { result.has(name) == is_in_a_mark(parts, name) }
  claim result.is_empty() == not names_a_channel(parts)

  var names = Set<Text>()
  for part in parts {
    :phrase(phrase) = part else continue
    for wording in phrase.wordings {
      names.extend(wording.marks.map(mark => mark.channel))
      names.add_all(channels_in_marks(wording.parts))
    }
  }

  names
}

// A phrase that can't appear in a channel needs nothing there, and its needs would only slow the
// search.
pub fn with_needs_for(marked: Notice, channel: Str) -> Notice {
  claim result.parts == marked.parts
  claim every need in result.dependencies { marked.dependencies.has(need) }
  claim every need in marked.dependencies {
    if may_appear(marked.parts, channel, need.phrase) { result.dependencies.has(need) }
  }

  var possible = Set<PhraseId>()
  add_phrases_for(edit possible, marked.parts, channel)
  Notice { ..marked, dependencies: marked.dependencies.filter(need => possible.has(need.phrase)) }
}

// The phrase has a wording for the channel, and every wording around it is for the channel too.
pub spec fn may_appear(parts: [Part], channel: Str, id: PhraseId) -> Bool {
  any part in parts {
    part is :phrase(phrase) and any wording in phrase.wordings {
      wording.is_for(channel) and (phrase.id == id or may_appear(wording.parts, channel, id))
    }
  }
}

fn add_phrases_for(edit ids: Set<PhraseId>, parts: [Part], channel: Str) {
  claim every id: PhraseId {
    ids.has(id) == ((old ids).has(id) or may_appear(parts, channel, id))
  }

  for part in parts {
    :phrase(phrase) = part else continue
    spec earlier = ids
    for index, wording in phrase.wordings {
      invariant every id: PhraseId {
        ids.has(id)
          == (earlier.has(id) or any done in phrase.wordings[..index] {
            done.is_for(channel) and (phrase.id == id or may_appear(done.parts, channel, id))
          })
      }

      if not wording.is_for(channel) { continue }

      ids.add(phrase.id)
      add_phrases_for(edit ids, wording.parts, channel)
    }
  }
}
