// Finds the versions that are worth printing, without trying every combination.
//
// It goes through the notice once, extending drafts of the text so far. What the rest of the notice
// adds to a draft depends only on the draft's context. So among drafts with the same context, one
// that's no shorter than another and scores no more can never win, and is dropped.
import ./dependencies { Obligations, Rules }
import ./mend { Mender, Piece }
import ./notice { Notice, Part, Phrase, PhraseId }
import ./version { Selection }

// The wordings that a draft has used, latest first. Drafts share what they have in common.
type Trail = start | chose(phrase: PhraseId, wording: Size, earlier: Frozen<Trail>)

pub type Draft { pub readonly length: Int, pub readonly score: Int, trail: Frozen<Trail> }

type Context { mender: Mender, obligations: Obligations }
type Drafts = Map<Context, List<Draft>>
type Search { rules: Rules, max_length: Int }

// Returns the shortest version, and then each longer one that scores more, up to `max_length`.
// There are none if the dependencies can't be met.
pub fn contenders(marked: Notice, max_length: Int) -> List<Draft> {
  var drafts = Drafts()
  drafts[Context { mender: Mender.new(), obligations: Obligations.new() }] = [
    Draft { length: 0, score: 0, trail: Frozen.of(:start) },
  ]

  search = Search { rules: Rules.new(marked.dependencies), max_length }
  var finished = List<Draft>()
  for context, group in search.add_parts(drafts, marked.parts) {
    finished.append(lengthened(group, context.mender.last_gap().char_count()))
  }

  unbeaten(finished, max_length)
}

pub fn Draft.selection(self) -> Selection {
  var selection = Selection(), trail = @trail
  while trail is :chose(phrase, wording, earlier) {
    selection[phrase] = wording
    trail = earlier
  }

  selection
}

fn Search.add_parts(self, take start: Drafts, parts: [Part]) -> Drafts {
  var drafts = start
  for part in parts {
    drafts = match part {
      :words(words) => add_piece(drafts, :words(words))
      :gap(gap) => add_piece(drafts, :gap(gap))
      :margin(margin) => add_piece(drafts, :margin(margin))
      :phrase(phrase) => @add_phrase(drafts, phrase)
    }

    for _, edit group in drafts { group = unbeaten(group, @max_length) }
  }

  drafts
}

fn Search.add_phrase(self, drafts: Drafts, phrase: Phrase) -> Drafts {
  var extended = Drafts()
  if phrase.is_optional {
    omitted = add_piece(drafts, :omission(phrase.is_aside()))
    @end_phrase(edit extended, omitted, phrase)
  }

  for index, wording in phrase.wordings {
    begun = @begin_wording(drafts, phrase, index)
    @end_phrase(edit extended, @add_parts(begun, wording.parts), phrase)
  }

  extended
}

fn Search.begin_wording(self, drafts: Drafts, phrase: Phrase, index: Size) -> Drafts {
  var begun = Drafts()
  for context, group in drafts {
    var next = context
    if not next.obligations.keep(@rules, phrase.id) { continue }

    begun.get_or_insert(next, []).append(group.map(draft => Draft {
      length: draft.length,
      score: draft.score + phrase.wordings[index].score,
      trail: Frozen.of(:chose(phrase.id, index, draft.trail)),
    }))
  }

  begun
}

// Adds to `extended` the drafts that can do without the rest of the phrase.
fn Search.end_phrase(self, edit extended: Drafts, drafts: Drafts, phrase: Phrase) {
  for context, group in drafts {
    var next = context
    if next.obligations.leave_out_before(@rules, phrase.end) {
      extended.get_or_insert(next, []).extend(group)
    }
  }
}

fn add_piece(drafts: Drafts, piece: Piece) -> Drafts {
  words_length = piece.words_or_nothing().char_count()
  var extended = Drafts()
  for context, group in drafts {
    var next = context
    printed = next.mender.add(piece).char_count() + words_length
    extended.get_or_insert(next, []).append(lengthened(group, printed))
  }

  extended
}

fn lengthened(drafts: [Draft], extra: Int) -> List<Draft> {
  drafts.map(draft => Draft { ..draft, length: draft.length + extra })
}

// Returns whether `winner` leaves no use for `draft`. Past `max_length`, only shortness matters.
spec fn outdoes(winner: Draft, draft: Draft, max_length: Int) -> Bool {
  winner.length <= draft.length and (winner.score >= draft.score or draft.length > max_length)
}

// The shortest draft is kept even if it's too long, to say how far over the limit it is.
fn unbeaten(drafts: [Draft], max_length: Int) -> List<Draft> {
  claim every draft in drafts {
    any winner in result { outdoes(winner, draft, max_length) }
  }

  in_order = drafts.sorted_by(each => (each.length, -each.score))
  var kept = List<Draft>()
  for at, draft in in_order {
    invariant every done in in_order[..at] {
      any winner in kept { outdoes(winner, done, max_length) }
    }

    invariant every winner in kept {
      every later in in_order[at..] { winner.length <= later.length }
    }

    if kept.last() is some(last) and (draft.length > max_length or draft.score <= last.score) {
      continue
    }

    kept.push(draft)
  }

  kept
}
