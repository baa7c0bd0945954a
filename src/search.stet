// Finds the versions that are worth printing, without trying every combination.
//
// It goes through the notice once, extending drafts of the text so far. What the rest of the notice
// adds to a draft depends only on the draft's context. So among drafts with the same context, one
// that's no shorter than another and scores no more can never win, and is dropped.
//
// To prove that, each function claims that its drafts keep up with any one selection, which is
// called a rival. proofs/search.stet says what that means.
part proofs/search

import ./dependencies { Obligations, Rules }
import ./layout { Layout, prints_in_parts }
import ./mend { Mender, Piece }
import ./notice { Notice, Part, Phrase, PhraseId }
import ./numbering { are_in_order, holds_its_ids, is_well_numbered }
import ./omissions { omission_of }
import ./rival { Rival, follows_the_notice, past, through, where_it_ends }
import ./version { Selection, meets_needs }

// The wordings that a draft has used, latest first. Drafts share what they have in common.
type Trail = start | chose(phrase: PhraseId, wording: Size, earlier: Frozen<Trail>)

pub type Draft { pub readonly length: Int, pub readonly score: Int, trail: Frozen<Trail> }

type Context { mender: Mender, obligations: Obligations }
type Drafts = Map<Context, List<Draft>>
type Search { rules: Rules, channel: Text, layout: Layout, max_length: Int, max_size: Int? }

// At some place in the notice, the drafts and what they owe came to more than `max_size`.
pub data TooLarge {}

// Returns the shortest version, and then each longer one that scores more, up to `max_length`.
// There are none if the channel's marks and the dependencies can't be met.
pub fn contenders(
  marked: Notice,
  channel: Str,
  layout: Layout,
  max_length: Int,
  max_size: Int?,
) -> List<Draft> {
  proved require is_well_numbered(marked)
  claim if succeeds {
    are_contenders(result, marked, channel, layout, max_length)
  } else {
    max_size is not none
  }

  var drafts = Drafts()
  drafts[Context { mender: Mender.new(), obligations: Obligations.new() }] = [
    Draft { length: 0, score: 0, trail: Frozen.of(:start) },
  ]

  search = Search { rules: Rules.new(marked.dependencies), channel, layout, max_length, max_size }
  prove every selection: Selection { search.tracks(drafts, Rival { selection }) }

  searched = search.add_parts(drafts, marked.parts)

  // Each version is a rival that stayed on course to the end, so some draft answers it.
  prove every selection: Selection {
    if version.is_allowed(marked, channel, selection) {
      search.answers(searched, through(marked.parts, channel, Rival { selection }))
    }
  } by {
    // A selection that's allowed never goes off course.
    follows_the_notice(marked, channel, selection)
  }

  var finished = List<Draft>()
  for context, group in searched {
    invariant every draft in finished { draft.is_version_of(marked, channel, layout) }
    invariant every selection: Selection {
      if version.is_allowed(marked, channel, selection) {
        has_winner(finished, marked, layout, selection, max_length)
          or search.will_answer(_rest, through(marked.parts, channel, Rival { selection }))
      }
    }

    prove every selection: Selection {
      search.group_records(context, group, through(marked.parts, channel, Rival { selection }))
    }

    whole = lengthened(group, layout.length_of(context.mender.last_gap()))
    prove every selection: Selection {
      search.finishes(context, group, whole, marked, selection)
    } by {
      follows_the_notice(marked, channel, selection)
      lengths_add_up(
        layout,
        mend.progress(version.selected_pieces(marked.parts, selection)).text,
        context.mender.last_gap().bytes,
        [],
      )
    }

    finished.append(whole)
  }

  unbeaten(finished, max_length)
}

// Each draft is a version of the notice, and every version is outdone by one of them.
pub spec fn are_contenders(
  drafts: [Draft],
  marked: Notice,
  channel: Str,
  layout: Layout,
  max_length: Int,
) -> Bool {
  is_rising(drafts)
    and (every draft in drafts { draft.is_version_of(marked, channel, layout) })
    and every selection: Selection {
      if version.is_allowed(marked, channel, selection) {
        has_winner(drafts, marked, layout, selection, max_length)
      }
    }
}

pub spec fn has_winner(
  drafts: [Draft],
  marked: Notice,
  layout: Layout,
  selection: Selection,
  max_length: Int,
) -> Bool {
  length = version.selected_length(marked.parts, layout, selection)
  any winner in drafts {
    outdoes(winner, length, version.selected_score(marked.parts, selection), max_length)
  }
}

pub spec fn Draft.is_version_of(self, marked: Notice, channel: Str, layout: Layout) -> Bool {
  every selection: Selection {
    if @selects(selection) { @measures(marked, channel, layout, selection) }
  }
}

pub spec fn Draft.measures(
  self,
  marked: Notice,
  channel: Str,
  layout: Layout,
  selection: Selection,
) -> Bool {
  version.is_allowed(marked, channel, selection)
    and @length == version.selected_length(marked.parts, layout, selection)
    and @score == version.selected_score(marked.parts, selection)
}

pub spec fn Draft.selects(self, selection: Selection) -> Bool {
  every id: PhraseId { selection.get(id) == wording_in(@trail, id) }
}

spec fn wording_in(trail: Trail, id: PhraseId) -> Size? {
  :chose(phrase, wording, earlier) = trail else return none
  if wording_in(earlier, id) is some(found) { found } else if phrase == id { wording } else { none }
}

pub fn Draft.selection(self) -> Selection {
  claim @selects(result)

  var selection = Selection(), trail = @trail
  while trail is :chose(phrase, wording, earlier) {
    invariant every id: PhraseId {
      wording_in(@trail, id) == (wording_in(trail, id) else selection.get(id))
    }

    selection[phrase] = wording
    trail = earlier
  }

  selection
}

fn Search.add_parts(self, take start: Drafts, parts: [Part]) -> Drafts {
  proved require are_in_order(parts)
  claim succeeds or @max_size is not none
  claim every rival: Rival {
    if succeeds and @tracks(old start, rival) and rival.is_before(parts) {
      @tracks(result, through(parts, @channel, rival))
    }
  }

  var drafts = start
  for at, part in parts {
    invariant every rival: Rival {
      if @tracks(old start, rival) and rival.is_before(parts) {
        @tracks(drafts, through(parts[..at], @channel, rival))
      }
    }

    prove every rival: Rival {
      if rival.is_before(parts) { steps_on(parts, at, @channel, rival) }
    } by {
      takes_a_step(parts, at, @channel, rival)
    }

    drafts = match part {
      :words(words) => @add_piece(drafts, :words(words))
      :gap(gap) => @add_piece(drafts, :gap(gap))
      :margin(margin) => @add_piece(drafts, :margin(margin))
      :phrase(phrase) => @add_phrase(drafts, phrase)
    }

    @thin(edit drafts)
    if @max_size is some(most) and size_of(drafts) > most { fail TooLarge {} }
  }

  drafts
}

fn size_of(drafts: Drafts) -> Int {
  var size = 0
  for context, group in drafts { size += group.size + context.obligations.count() }
  size
}

fn Search.thin(self, edit drafts: Drafts) {
  claim every rival: Rival {
    if @tracks(old drafts, rival) { @tracks(drafts, rival) }
  }

  for _, edit group in drafts { group = unbeaten(group, @max_length) }
}

fn Search.add_phrase(self, drafts: Drafts, phrase: Phrase) -> Drafts {
  proved require holds_its_ids(phrase)
  claim succeeds or @max_size is not none
  claim every rival: Rival {
    if succeeds and @tracks(drafts, rival) and rival.next <= phrase.id {
      @tracks(result, past(:phrase(phrase), @channel, rival))
    }
  }

  var extended = Drafts()
  if phrase.is_optional_in(@channel) {
    omitted = @add_piece(drafts, :omission(omission_of(phrase)))
    @end_phrase(edit extended, omitted, phrase)

    // Leaving the phrase out is one branch, and each wording below is another.
    prove every rival: Rival {
      if @tracks(drafts, rival) and rival.next <= phrase.id {
        @adds_branch(Drafts(), extended, rival.omitting(phrase))
      }
    }
  }

  for index, wording in phrase.wordings {
    invariant every rival: Rival {
      if @tracks(drafts, rival) and rival.next <= phrase.id {
        @tracks_wordings(extended, phrase, index, rival)
      }
    }

    if not wording.is_for(@channel) { continue }

    begun = @begin_wording(drafts, phrase, index)
    finished = @add_parts(begun, wording.parts)
    @end_phrase(edit extended, finished, phrase)
    prove every rival: Rival {
      if @tracks(drafts, rival) and rival.next <= phrase.id {
        @tracks_wordings(extended, phrase, index + 1, rival)
      }
    } by {
      wording_is_a_branch(phrase, index, @channel, rival)
    }
  }

  extended
}

fn Search.begin_wording(self, drafts: Drafts, phrase: Phrase, index: Size) -> Drafts {
  proved require index < phrase.wordings.size and phrase.wordings[index].is_for(@channel)
  claim every rival: Rival {
    if @tracks(drafts, rival) and rival.next <= phrase.id {
      @tracks(result, rival.choosing(phrase, index, @channel))
    }
  }

  var begun = Drafts()
  for context, group in drafts {
    invariant every rival: Rival {
      if @tracks(drafts, rival) and rival.next <= phrase.id {
        @tracks_so_far(begun, rival.choosing(phrase, index, @channel), _rest, rival)
      }
    }

    var next = context
    if not next.obligations.keep(@rules, phrase.id) { continue }

    chosen = group.map(draft => Draft {
      length: draft.length,
      score: draft.score + phrase.wordings[index].score,
      trail: Frozen.of(:chose(phrase.id, index, draft.trail)),
    })

    prove every rival: Rival {
      if rival.next <= phrase.id {
        @carries(context, group, rival, next, chosen, rival.choosing(phrase, index, @channel))
      }
    }

    @add_group(edit begun, next, chosen)
  }

  begun
}

// Adds to `extended` the drafts that can do without the rest of the phrase.
fn Search.end_phrase(self, edit extended: Drafts, drafts: Drafts, phrase: Phrase) {
  claim every rival: Rival {
    if @tracks(drafts, rival) and rival.next <= phrase.end {
      @adds_branch(old extended, extended, rival.skipping_to(phrase.end))
    }
  }

  for context, group in drafts {
    invariant every rival: Rival {
      if @tracks(drafts, rival) and rival.next <= phrase.end {
        @adds_branch_so_far(old extended, extended, rival.skipping_to(phrase.end), _rest, rival)
      }
    }

    var next = context
    if next.obligations.leave_out_before(@rules, phrase.end) {
      prove every rival: Rival {
        if rival.next <= phrase.end {
          @carries(context, group, rival, next, group, rival.skipping_to(phrase.end))
        }
      }

      @add_group(edit extended, next, group)
    }
  }
}

fn Search.add_piece(self, drafts: Drafts, piece: Piece) -> Drafts {
  claim every rival: Rival {
    if @tracks(drafts, rival) { @tracks(result, rival.given(piece)) }
  }

  words_length = @layout.length_of(piece.words_or_nothing())
  var extended = Drafts()
  for context, group in drafts {
    invariant every rival: Rival {
      if @tracks(drafts, rival) { @tracks_so_far(extended, rival.given(piece), _rest, rival) }
    }

    var next = context
    gap = next.mender.add(piece)
    longer = lengthened(group, @layout.length_of(gap) + words_length)
    prove every rival: Rival {
      @carries(context, group, rival, next, longer, rival.given(piece))
    } by {
      lengths_add_up(
        @layout,
        mend.progress(rival.pieces).text,
        gap.bytes,
        piece.words_or_nothing().bytes,
      )
    }

    @add_group(edit extended, next, longer)
  }

  extended
}

fn Search.add_group(self, edit drafts: Drafts, context: Context, take group: List<Draft>) {
  claim every rival: Rival {
    if @records(old drafts, rival) and @group_records(context, old group, rival) {
      @records(drafts, rival)
    }
  }

  claim every rival: Rival {
    if @answers(old drafts, rival) or @group_answers(context, old group, rival) {
      @answers(drafts, rival)
    }
  }

  drafts.get_or_insert(context, []).append(group)
}

fn lengthened(drafts: [Draft], extra: Int) -> List<Draft> {
  drafts.map(draft => Draft { ..draft, length: draft.length + extra })
}

// Returns whether `winner` leaves no use for a draft of this length and score. Past `max_length`,
// only shortness matters.
pub spec fn outdoes(winner: Draft, length: Int, score: Int, max_length: Int) -> Bool {
  winner.length <= length and (winner.score >= score or length > max_length)
}

// Each draft scores more than those before it, and is no shorter.
pub spec fn is_rising(drafts: [Draft]) -> Bool {
  every later in 0..drafts.size {
    every earlier in 0..later {
      drafts[earlier].length <= drafts[later].length and drafts[earlier].score < drafts[later].score
    }
  }
}

// The shortest draft is kept even if it's too long, to say how far over the limit it is.
fn unbeaten(drafts: [Draft], max_length: Int) -> List<Draft> {
  claim every draft in drafts {
    any winner in result { outdoes(winner, draft.length, draft.score, max_length) }
  }

  claim every winner in result { drafts.has(winner) }
  claim is_rising(result)

  in_order = drafts.sorted_by(each => (each.length, -each.score))
  var kept = List<Draft>()
  for at, draft in in_order {
    invariant every done in in_order[..at] {
      any winner in kept { outdoes(winner, done.length, done.score, max_length) }
    }

    invariant every winner in kept {
      every later in in_order[at..] { winner.length <= later.length }
    }

    if kept.last() is some(last) and (draft.length > max_length or draft.score <= last.score) {
      continue
    }

    kept.push(draft)
  }

  kept
}
