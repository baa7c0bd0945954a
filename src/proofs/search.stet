part of search

// The search keeps this true of every rival: a draft that has made the rival's choices is an exact
// record of it, and if the rival could still be a version, some draft will do at least as well.
spec fn Search.tracks(self, drafts: Drafts, rival: Rival) -> Bool {
  @records(drafts, rival) and if @is_running(rival) { @answers(drafts, rival) }
}

spec fn Search.is_running(self, rival: Rival) -> Bool {
  rival.is_on_course and meets_needs(@rules.dependencies, rival.selection)
}

spec fn Search.records(self, drafts: Drafts, rival: Rival) -> Bool {
  every context, group in drafts { @group_records(context, group, rival) }
}

spec fn Search.group_records(self, context: Context, group: [Draft], rival: Rival) -> Bool {
  every draft in group { @is_record(context, draft, rival) }
}

spec fn Search.is_record(self, context: Context, draft: Draft, rival: Rival) -> Bool {
  context.obligations.next == rival.next
    and end_of(draft.trail) <= rival.next
    and if follows(draft.trail, rival) {
      rival.is_on_course
        and context.mender == mend.progress(rival.pieces).mender
        and draft.length == @length_of(rival)
        and draft.score == rival.score
        and context.obligations.enforce(@rules, rival.selection)
    }
}

spec fn Search.answers(self, drafts: Drafts, rival: Rival) -> Bool {
  any context, group in drafts { @group_answers(context, group, rival) }
}

spec fn Search.group_answers(self, context: Context, group: [Draft], rival: Rival) -> Bool {
  any draft in group { @is_answer(context, draft, rival) }
}

spec fn Search.is_answer(self, context: Context, draft: Draft, rival: Rival) -> Bool {
  context.mender == mend.progress(rival.pieces).mender
    and context.obligations.allow(rival.selection)
    and outdoes(draft, @length_of(rival), rival.score, @max_length)
}

spec fn Search.length_of(self, rival: Rival) -> Int {
  @layout.printed(mend.progress(rival.pieces).text).char_count()
}

// Words start and end with no separator, so each gap can be measured by itself.
proof fn lengths_add_up(layout: Layout, text: [u8], gap: [u8], words: [u8]) {
  require text.is_empty() or not notice.separators.has(text[text.size - 1])
  require words.is_empty() or not notice.separators.has(words[0])
  claim layout.printed(text + gap + words).char_count()
    == layout.printed(text).char_count()
      + layout.printed(gap).char_count()
      + layout.printed(words).char_count()

  prints_in_parts(layout, text, gap)
  prints_in_parts(layout, text + gap, words)
}

spec fn follows(trail: Trail, rival: Rival) -> Bool {
  every id: PhraseId {
    if id < rival.next { rival.selection.get(id) == wording_in(trail, id) }
  }
}

// The trail has no phrase from this one on.
spec fn end_of(trail: Trail) -> Int {
  claim result >= 0
  claim every id: PhraseId {
    if id >= result { wording_in(trail, id) is none }
  }

  if trail is :chose(phrase, _, earlier) { max(phrase + 1, end_of(earlier)) } else { 0 }
}

// A phrase's branches all end at one place, and the rival takes at most one of them.
spec fn is_branch_of(branch: Rival, whole: Rival) -> Bool {
  identical(branch.selection, whole.selection)
    and branch.next == whole.next
    and if branch.is_on_course {
      whole.is_on_course and whole.pieces == branch.pieces and whole.score == branch.score
    }
}

// `now` has the drafts of `was`, and those of one more branch.
spec fn Search.adds_branch(self, was: Drafts, now: Drafts, branch: Rival) -> Bool {
  every whole: Rival {
    if is_branch_of(branch, whole) {
      (if @records(was, whole) { @records(now, whole) })
        and if @answers(was, whole) or @is_running(branch) { @answers(now, whole) }
    }
  }
}

// Partway through a step, the answer to a rival may still be among the drafts that are `waiting`.
spec fn Search.tracks_so_far(
  self,
  done: Drafts,
  after: Rival,
  waiting: SpecMap<Context, List<Draft>>,
  before: Rival,
) -> Bool {
  @records(done, after)
    and if @is_running(after) { @answers(done, after) or @will_answer(waiting, before) }
}

spec fn Search.adds_branch_so_far(
  self,
  was: Drafts,
  now: Drafts,
  branch: Rival,
  waiting: SpecMap<Context, List<Draft>>,
  before: Rival,
) -> Bool {
  every whole: Rival {
    if is_branch_of(branch, whole) {
      (if @records(was, whole) { @records(now, whole) })
        and (if @answers(was, whole) { @answers(now, whole) })
        and if @is_running(branch) { @answers(now, whole) or @will_answer(waiting, before) }
    }
  }
}

spec fn Search.will_answer(self, waiting: SpecMap<Context, List<Draft>>, rival: Rival) -> Bool {
  any context, group in waiting { @group_answers(context, group, rival) }
}

// The phrase's omission has been searched, and so have its first `count` wordings.
spec fn Search.tracks_wordings(
  self,
  drafts: Drafts,
  phrase: Phrase,
  count: Int,
  rival: Rival,
) -> Bool {
  whole = past(:phrase(phrase), @channel, rival)
  is_searched = if rival.selection.get(phrase.id) is some(chosen) { chosen < count } else { true }
  @records(drafts, whole) and if @is_running(whole) and is_searched { @answers(drafts, whole) }
}

// A group that has taken the same step as a rival is to it what it was before.
spec fn Search.carries(
  self,
  context: Context,
  group: [Draft],
  before: Rival,
  next: Context,
  stepped: [Draft],
  after: Rival,
) -> Bool {
  if @group_records(context, group, before) {
    @group_records(next, stepped, after)
      and if @is_running(after) and @group_answers(context, group, before) {
        @group_answers(next, stepped, after)
      }
  }
}

spec fn steps_on(parts: [Part], at: Int, channel: Str, rival: Rival) -> Bool {
  require 0 <= at < parts.size

  before = through(parts[..at], channel, rival)
  identical(through(parts[..at + 1], channel, rival), past(parts[at], channel, before))
    and if parts[at] is :phrase(phrase) { before.next <= phrase.id }
}

proof fn takes_a_step(parts: [Part], at: Size, channel: Str, rival: Rival) {
  require at < parts.size and are_in_order(parts) and rival.is_before(parts)
  claim steps_on(parts, at, channel, rival)

  where_it_ends(parts[..at], channel, rival)
}

proof fn wording_is_a_branch(phrase: Phrase, index: Size, channel: Str, rival: Rival) {
  require index < phrase.wordings.size and holds_its_ids(phrase)

  spec parts = phrase.wordings[index].parts
  spec begun = rival.choosing(phrase, index, channel)
  spec branch = through(parts, channel, begun).skipping_to(phrase.end)
  claim begun.is_before(parts) and through(parts, channel, begun).next <= phrase.end
  claim is_branch_of(branch, past(:phrase(phrase), channel, rival))
  claim if rival.selection.get(phrase.id) == index {
    identical(branch, past(:phrase(phrase), channel, rival))
  }

  where_it_ends(parts, channel, begun)
}

// What's known of a group at the end of the notice, once its last gap has made it `whole`.
spec fn Search.finishes(
  self,
  context: Context,
  group: [Draft],
  whole: [Draft],
  marked: Notice,
  selection: Selection,
) -> Bool {
  (every draft in whole {
    if draft.selects(selection) { draft.measures(marked, @channel, @layout, selection) }
  })
    and if @group_answers(context, group, through(marked.parts, @channel, Rival { selection })) {
      has_winner(whole, marked, @layout, selection, @max_length)
    }
}
