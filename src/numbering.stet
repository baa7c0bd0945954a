// How a notice's phrases are numbered. It's only for claims: the parser proves it, and the search
// relies on it.
import ./notice { Notice, Part, Phrase }

// Ids go up through the notice, and no dependency is past its end.
pub spec fn is_well_numbered(marked: Notice) -> Bool {
  are_in_order(marked.parts) and every dependency in marked.dependencies {
    reaches(marked.parts, dependency.phrase) and reaches(marked.parts, dependency.needs)
  }
}

pub spec fn reaches(parts: [Part], id: Int) -> Bool {
  any part in parts { part is :phrase(phrase) and id < phrase.end }
}

pub spec fn are_in_order(parts: [Part]) -> Bool {
  (every part in parts {
    if part is :phrase(phrase) { holds_its_ids(phrase) }
  })
    and every later in 0..parts.size {
      every earlier in 0..later {
        if parts[earlier] is :phrase(a) and parts[later] is :phrase(b) { a.end <= b.id }
      }
    }
}

pub spec fn holds_its_ids(phrase: Phrase) -> Bool {
  phrase.id < phrase.end and every wording in phrase.wordings {
    are_in_order(wording.parts) and are_between(wording.parts, phrase.id + 1, phrase.end)
  }
}

pub spec fn are_between(parts: [Part], first: Int, end: Int) -> Bool {
  every part in parts {
    if part is :phrase(phrase) { first <= phrase.id and phrase.end <= end }
  }
}
