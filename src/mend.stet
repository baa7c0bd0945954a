// Mends the spaces and commas around omissions, and drops the margins that are only padding. The
// search and the printer both feed a Mender, so the length that one counts is the length that the
// other prints.
part proofs/mend

import unicode
import ./characters { first_char, is_digit }
import ./gaps { close_up, close_up_before_closer, merged_space }
import ./notice { Gap, Words, separators }
import ./omissions { Omission }
import ./punctuation { Start, Tail, start_of, starts_like_a_word }
import ./spelling { Typed, followed_by, has_white_space, is_fair_gap, since_words }

pub type Piece = words(Words) | gap(Gap) | margin(Gap) | omission(Omission)

pub fn Piece.words_or_nothing(self) -> Str {
  if self is :words(words) { words.text } else { "" }
}

// What `join` returns, for any number of pieces.
pub spec fn joined(pieces: [Piece]) -> [u8] {
  done = progress(pieces)
  done.text + done.mender.last_gap().bytes
}

// A Mender that has been given some pieces, and what has been printed so far.
pub spec data Progress { mender: Mender, text: [u8] }

pub spec fn progress(pieces: [Piece]) -> Progress {
  claim result.text.is_empty() or not separators.has(result.text[result.text.size - 1])

  last = pieces.last() else return Progress { mender: Mender.new(), text: [] }
  earlier = progress(pieces[..pieces.size - 1])
  (mender, gap) = step(earlier.mender, last) else return earlier
  Progress { mender, text: earlier.text + gap.bytes + last.words_or_nothing().bytes }
}

// To a proof, this is none for a call that doesn't return.
pub fn step(mender: Mender, piece: Piece) -> (Mender, Gap)? {
  var next = copy mender
  gap = next.add(piece)
  (next, gap)
}

spec fn without_separators(text: [u8]) -> [u8] { text.filter(byte => not separators.has(byte)) }

spec fn words_in(pieces: [Piece]) -> [u8] {
  last = pieces.last() else return []
  earlier = words_in(pieces[..pieces.size - 1])
  if last is :words(words) { earlier + words.text.bytes } else { earlier }
}

pub fn join(pieces: [Piece]) -> Text {
  // Mending never reaches inside a run of words, and adds or removes nothing but separators.
  claim every piece in pieces {
    if piece is :words(words) { result.contains(words.text) }
  }

  claim without_separators(result.bytes) == without_separators(words_in(pieces))
  claim spelling.spells(result.bytes, pieces)
  claim result.bytes == joined(pieces)

  var mender = Mender.new(), text = ""
  for at, piece in pieces {
    invariant every done in pieces[..at] {
      if done is :words(words) { text.contains(words.text) }
    }

    invariant without_separators(text.bytes) == without_separators(words_in(pieces[..at]))
    invariant spelling.spells_words(text.bytes, pieces[..at])
    invariant mender.reflects(since_words(pieces[..at]))
    invariant progress(pieces[..at]) == Progress { mender, text: text.bytes }

    gap = mender.add(piece)

    // This step isn't needed, but it saves the prover a long search.
    prove words_in(pieces[..at + 1]) == words_in(pieces[..at]) + piece.words_or_nothing().bytes
      and without_separators(gap.bytes).is_empty()

    proof spells_one_more(text.bytes, gap.bytes, pieces, at)
    text.add(gap)
    text.add(piece.words_or_nothing())
  }

  proof spells_to_the_end(text.bytes, mender.last_gap().bytes, pieces)
  text + mender.last_gap()
}

// It holds a gap back until the next words show what the gap should be.
//
// Take care with its fields, and with what's stored in them. The search compares two drafts only if
// their Menders are equal. So telling more or fewer texts apart can change which of two equally
// good versions wins, and which notices are refused for too many needs, even if every gap is mended
// as before. No claim covers that, but `mender_states` in mend.tests lists what's told apart.
pub type Mender {
  tail: Tail = Tail {},
  before_omission: Gap? = none,     // the gap as far as its last omission, if it has any
  gap: Gap = "",                    // the rest of the gap
  margin: Gap? = none,              // what follows the gap, unless it turns out to be padding
  omitted: Omission = Omission {},  // all that's left out of the gap
}

pub fn Mender.new() -> Mender { Mender {} }

// Returns the gap to print before the piece, which is empty unless the piece is words.
pub fn Mender.add(edit self, piece: Piece) -> Gap {
  claim piece is :words(_) or result.is_empty()
  claim every typed: Typed {
    if (old self).reflects(typed) {
      @reflects(followed_by(typed, piece))
        and if piece is :words(words) { is_fair_gap(result.bytes, typed, spelling.ahead(words)) }
    }
  }

  match piece {
    :words(words) => return @add_words(words)
    :gap(gap) => @add_gap(gap)
    :margin(margin) => @add_margin(margin)
    :omission(omission) => @omit(omission)
  }

  ""
}

// A gap starts with white space or a comma, and a margin is padding before either.
fn Mender.add_gap(edit self, gap: Gap) {
  claim every typed: Typed {
    if (old self).reflects(typed) { @reflects(followed_by(typed, :gap(gap))) }
  }

  if not gap.is_empty() { @margin = none }
  @gap = @gap + gap
}

fn Mender.add_margin(edit self, margin: Gap) {
  claim every typed: Typed {
    if (old self).reflects(typed) { @reflects(followed_by(typed, :margin(margin))) }
  }

  is_padding = if @gap.is_empty() {
    @tail.ending is :nothing | :opening
  } else {
    not @gap.ends_with(",")
  }

  if is_padding { return }

  @margin = if @margin is some(earlier) { merged_space(earlier, margin) } else { margin }
}

fn Mender.omit(edit self, omission: Omission) {
  claim every typed: Typed {
    if (old self).reflects(typed) { @reflects(followed_by(typed, :omission(omission))) }
  }

  @tail.settle_stop(omission)
  @omitted = @omitted.merged(omission)
  @keep_margin()
  @before_omission = if @before_omission is some(before) {
    close_up(@tail.ending, before, @gap)
  } else {
    @gap
  }

  @gap = ""
}

fn Mender.add_words(edit self, words: Words) -> Gap {
  claim @reflects(Typed { last: spelling.last_char(words.text) })
  claim every typed: Typed {
    if (old self).reflects(typed) { is_fair_gap(result.bytes, typed, spelling.ahead(words)) }
  }

  start = start_of(words, @tail.open_quotes)

  // A margin is only padding before what surely closes.
  if start is :unclear_quote | :other { @keep_margin() }

  gap = @gap_before(words, start)
  @tail.follow(gap, words)
  self = Mender { tail: @tail }
  gap
}

fn Mender.gap_before(self, words: Words, start: Start) -> Gap {
  before = @before_omission else return @gap

  // What may close moves up to the last words, if it was typed straight after the omission.
  if @gap.is_empty() and start is not :other { return "" }
  if @gap == "," and start is :closer { return close_up_before_closer(@tail.ending, before) }

  gap = close_up(@tail.ending, before, @gap)
  if gap.is_empty() and @omits_space_before(words) { " " } else { gap }
}

// Returns whether a space that was left out with a phrase is needed to keep the words apart.
fn Mender.omits_space_before(self, words: Words) -> Bool {
  if @omitted.has_space and @tail.ends_in_digit and is_digit(first_char(words.text)) { return true }
  @omitted.is_aside and @tail.ending is :word | :stop | :pause and starts_like_a_word(words)
}

// Returns the gap to print after the last words.
pub fn Mender.last_gap(self) -> Gap {
  if @before_omission is none { @gap } else { "" }
}

fn Mender.keep_margin(edit self) {
  if @margin.take() is some(margin) { @add_gap(margin) }
}
