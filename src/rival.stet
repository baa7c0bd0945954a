// Follows any one selection through the notice, a step at a time, as the search follows them all.
// It's only for proofs: what the search keeps true of every Rival, it keeps true of every version.
import ./dependencies { leaves_out }
import ./mend { Piece }
import ./notice { Notice, Part, Phrase }
import ./numbering { are_between, are_in_order, holds_its_ids, is_well_numbered, reaches }
import ./omissions { Omission }
import ./version { Selection, is_complete, selected_phrases, selected_pieces, selected_score }

// The phrases before `next` are decided. A rival goes off course if its selection names a phrase
// or a wording that can't appear in the channel, leaves out a required phrase, or disagrees with
// the branch that's being searched.
pub spec data Rival {
  selection: Selection,
  pieces: [Piece] = [],
  score: Int = 0,
  next: Int = 0,
  is_on_course: Bool = true,
}

pub spec fn Rival.given(self, piece: Piece) -> Rival { Rival { ..self, pieces: @pieces + [piece] } }

pub spec fn Rival.skipping_to(self, end: Int) -> Rival {
  Rival { ..self, next: end, is_on_course: @is_on_course and leaves_out(@selection, @next, end) }
}

pub spec fn Rival.choosing(self, phrase: Phrase, index: Int, channel: Str) -> Rival {
  require 0 <= index < phrase.wordings.size

  Rival {
    ..self,
    score: @score + phrase.wordings[index].score,
    next: phrase.id + 1,
    is_on_course: @skipping_to(phrase.id).is_on_course
      and @selection.get(phrase.id) is some(chosen)
      and chosen == index
      and phrase.wordings[index].is_for(channel),
  }
}

pub spec fn Rival.omitting(self, phrase: Phrase) -> Rival {
  @given(:omission(version.known_omission(phrase) else Omission {})).skipping_to(phrase.end)
}

pub spec fn through(parts: [Part], channel: Str, start: Rival) -> Rival {
  claim identical(result.selection, start.selection)
  claim start.is_on_course or not result.is_on_course

  last = parts.last() else return start
  past(last, channel, through(parts[..parts.size - 1], channel, start))
}

pub spec fn past(part: Part, channel: Str, start: Rival) -> Rival {
  claim identical(result.selection, start.selection)
  claim start.is_on_course or not result.is_on_course

  match part {
    :words(words) => start.given(:words(words))
    :gap(gap) => start.given(:gap(gap))
    :margin(margin) => start.given(:margin(margin))
    :phrase(phrase) => if start.selection.get(phrase.id) is some(chosen)
        and chosen < phrase.wordings.size {
      through(phrase.wordings[chosen].parts, channel, start.choosing(phrase, chosen, channel))
        .skipping_to(phrase.end)
    } else {
      omitted = start.omitting(phrase)
      Rival { ..omitted, is_on_course: omitted.is_on_course and phrase.is_optional_in(channel) }
    }
  }
}

// No phrase in the parts has been decided yet.
pub spec fn Rival.is_before(self, parts: [Part]) -> Bool {
  every part in parts {
    if part is :phrase(phrase) { @next <= phrase.id }
  }
}

// A rival ends up just after the last phrase.
pub proof fn where_it_ends(parts: [Part], channel: Str, start: Rival) {
  require are_in_order(parts), start.is_before(parts)
  claim start.next <= through(parts, channel, start).next
  claim every part in parts {
    if part is :phrase(phrase) { phrase.end <= through(parts, channel, start).next }
  }

  claim through(parts, channel, start).next == start.next or any part in parts {
    part is :phrase(phrase) and phrase.end == through(parts, channel, start).next
  }

  if parts.size > 0 { where_it_ends(parts[..parts.size - 1], channel, start) }
}

// Going a step at a time gives the version that the selection stands for.
spec fn arrives(start: Rival, end: Rival, parts: [Part], channel: Str) -> Bool {
  phrases = selected_phrases(parts, start.selection)
  end.pieces == start.pieces + selected_pieces(parts, start.selection)
    and end.score == start.score + selected_score(parts, start.selection)
    and (every id in phrases { start.next <= id < end.next })
    and end.is_on_course
      == (start.is_on_course
        and is_complete(parts, channel, start.selection)
        and every id, _ in start.selection {
          if start.next <= id < end.next { phrases.has(id) }
        })
}

// At the end of a notice, the rivals that are still on course and meet its needs are its versions.
pub proof fn follows_the_notice(marked: Notice, channel: Str, selection: Selection) {
  require is_well_numbered(marked)

  spec end = through(marked.parts, channel, Rival { selection })
  claim end.pieces == selected_pieces(marked.parts, selection)
  claim end.score == selected_score(marked.parts, selection)
  claim every dependency in marked.dependencies {
    dependency.phrase < end.next and dependency.needs < end.next
  }

  claim version.is_allowed(marked, channel, selection)
    == (end.is_on_course
      and version.meets_needs(marked.dependencies, selection)
      and every id, _ in selection { id < end.next })

  where_it_ends(marked.parts, channel, Rival { selection })
  arrives_through(marked.parts, channel, Rival { selection })
}

proof fn arrives_through(parts: [Part], channel: Str, start: Rival) {
  require are_in_order(parts), start.is_before(parts)
  claim arrives(start, through(parts, channel, start), parts, channel)

  if parts.last() is some(last) {
    earlier = parts[..parts.size - 1]
    where_it_ends(earlier, channel, start)
    arrives_through(earlier, channel, start)
    arrives_past(last, channel, through(earlier, channel, start))
    prove parts == earlier + [last]
  }
}

proof fn arrives_past(part: Part, channel: Str, start: Rival) {
  require if part is :phrase(phrase) { holds_its_ids(phrase) and start.next <= phrase.id }
  claim arrives(start, past(part, channel, start), [part], channel)

  if part is :phrase(phrase)
      and start.selection.get(phrase.id) is some(chosen)
      and chosen < phrase.wordings.size {
    where_it_ends(phrase.wordings[chosen].parts, channel, start.choosing(phrase, chosen, channel))
    arrives_through(phrase.wordings[chosen].parts, channel, start.choosing(phrase, chosen, channel))
  }
}
