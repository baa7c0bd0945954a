// Reads a notice:
//
//     [3: an optional phrase]
//     {3: a required phrase | 1: its shorter wording}
//     [3 #bus: a phrase with a name]
//     [3 needs #bus: a phrase that depends on it]
//     [3 only @flyer: a wording for some channels]
//     [3 not @banner @text: a wording for all the others]
//     [3 always @text: an optional phrase that some channels can't leave out]
//
// This file reads the text and the phrases, and its parts read headings and move margins.
part markup/heading, markup/margins, proofs/heading, proofs/markup

import scan
import unicode
import ./channel { Channel }
import ./channel_names
import ./characters { first_char }
import ./notice { ChannelMark, Dependency, Gap, MarkKind, Notice, Part, Phrase, PhraseId, Score }
import ./notice { Wording, Words, separators }
import ./numbering { are_between, are_in_order, holds_its_ids, is_well_numbered, reaches }
import ./pasted
import ./transcript {
  Label, Token, TypedMark, channels_of, marks_of, parsed_heading, parsed_marks, after_colon,
  after_heading, after_run, after_space, bytes, from_delimiter, heading_labels, labels,
  labels_from_delimiter, lead, lead_size, margins, moved_out, parsed, run_of, space_of, typed,
  typed_wording, without_lead,
}

const delimiters = ascii_set(`[]{}|\`)
const white_space = ascii_set(" \t\n")

type Parser {
  input: scan.Scanner,
  lines: scan.LineIndex,
  channels: Set<Text>,  // those that this run prints
  next_id: PhraseId = 0,
  total_score: Int = 0,
  named: Map<Text, PhraseId> = Map(),
  needs: List<Need> = [],
  labels: ProofOnly<List<Label>> = proof_only([]),  // those that have been read
}
  claim every _, phrase in @named { phrase < @next_id }
  claim every need in @needs { need.phrase < @next_id }
  claim are_recorded(@labels, @named, @needs)

// A mark may name a default channel, or one of `channels`.
pub fn parse(source: Str, channels: [Channel] = []) -> Notice {
  claim if succeeds { is_well_numbered(result) }

  // No text, phrase, wording, score, need or channel mark that was typed is lost, moved or made up.
  claim if succeeds {
    parsed(result.parts) == typed(transcript.notice_in(source), 0)
  }

  claim if succeeds {
    transcript.are_typed_needs(result.dependencies, labels(transcript.notice_in(source), 0))
  }

  text = pasted.made_plain(source)
  refuse_controls(text)

  var parser = Parser {
    input: scan.new(text),
    lines: scan.LineIndex.new(text),
    channels: channel_names.names_of(channels),
  }

  _ = parser.leading_space()
  parts = parser.parts() catch TooDeep(_) {
    fail parser.input.error("phrases are nested too deeply")
  }

  if parser.input.peek() is some(delimiter) {
    fail parser.input.error(
      "this {delimiter} is outside any phrase. To print it, write \\{delimiter}"
    )
  }

  if parts.all(is_margin) { fail parser.input.error_at(0, "the notice is empty") }
  Notice { parts, dependencies: parser.dependencies() }
}

// A terminal would act on a control character, so what's printed wouldn't be what was counted.
fn refuse_controls(text: Str) {
  var input = scan.new(text)
  _ = input.eat_chars_while(c => c is '\t' | '\n' | ' '..='~' or c >= '\u{a0}')
  if not input.is_at_end() { fail input.error("a control character can't be printed") }
}

// Reads up to the end of a wording or of the notice, and makes a margin of any white space there.
fn Parser.parts(edit self) -> List<Part> {
  max_depth 500
  claim if succeeds {
    are_numbered(result, old @next_id, @next_id) and have_text(result)
  }

  claim if succeeds {
    typed(old @unread(), old @next_id) == continued(parsed(result), @ahead())
  }

  claim if succeeds { (old self).labels_at_text() == @labels_at_delimiter() }
  claim if succeeds { @unread().first() is none | some(']' | '}' | '|') }

  // This step isn't needed, but it saves the prover a long search.
  proof moves_nothing(typed(@unread(), @next_id))
  spec whole = typed(@unread(), @next_id)
  var parts = List<Part>()
  loop {
    invariant are_numbered(parts, old @next_id, @next_id) and have_text(parts)
    invariant whole == continued(parsed(parts), typed(@unread(), @next_id))

    proof reads_a_run(parsed(parts), @unread(), @next_id)
    text = @text()
    if @input.peek() is not some('[' | '{') {
      trimmed = text.trim_end_chars(white_space)
      add_text(edit parts, trimmed)
      add_margin(edit parts, text[trimmed.size..])
      return parts
    }

    prove whole == continued(parsed(parts) + bytes(text.bytes), @ahead())
    phrase = @phrase()
    is_optional = phrase.is_optional
    proof reads_a_phrase(parsed(parts) + bytes(text.bytes), phrase, typed(@unread(), @next_id))
    following = with_margins_outside(phrase)
    add_text(edit parts, text, next: if is_optional { none } else { first_typed(following) })
    parts.append(following)
  }
}

// Reads up to the next delimiter that isn't escaped.
fn Parser.text(edit self) -> Text {
  claim if succeeds {
    result.bytes == run_of(old @unread()) and @unread() == after_run(old @unread())
  }

  claim if succeeds {
    @unread().first() is none | some('[' | ']' | '{' | '}' | '|')
  }

  var text = ""
  loop {
    invariant run_of(old @unread()) == text.bytes + run_of(@unread())
    invariant after_run(old @unread()) == after_run(@unread())

    text.add(@input.eat_until_one_of(delimiters))
    start = @input.offset()
    if not @input.eat(`\`) { return text }

    match @input.next() {
      some('\n') => {}
      some(c) if c is '[' | ']' | '{' | '}' | '|' | '\\' => text.push_char(c)
      else => fail @input.error_at(start, `a \ goes before one of [ ] { } | \ or at a line's end`)
    }
  }
}

// `next` is the first character of a required phrase that comes straight after the text.
fn add_text(edit parts: List<Part>, text: Str, next: Char? = none) {
  claim parsed(parts) == parsed(old parts) + bytes(text.bytes)
  claim if have_text(old parts) { have_text(parts) }

  rest = text.trim_start_chars(separators)
  words = rest.trim_end_chars(separators)
  add_gap(edit parts, text[..text.size - rest.size])
  if not words.is_empty() {
    parts.push(:words(Words {
      text: words,
      next: if words.size == rest.size { next } else { none },
    }))
  }

  add_gap(edit parts, rest[words.size..])
}

// Returns the first character of the parts, with the first wording of each phrase.
fn first_typed(parts: [Part]) -> Char? {
  match try parts.first() {
    :words(words) => first_char(words.text)
    :gap(gap) | :margin(gap) => first_char(gap)
    :phrase(phrase) => first_typed(phrase.wordings[0].parts)
  }
}

fn add_gap(edit parts: List<Part>, gap: Str) {
  if not gap.is_empty() {
    parts.push(:gap(Gap.of(gap) else panic("only separators were trimmed")))
  }
}

fn Parser.phrase(edit self) -> Phrase {
  proved require transcript.starts_phrase(@unread())
  claim if succeeds {
    result.id == old @next_id and result.end == @next_id and holds_its_ids(result)
  }

  claim if succeeds {
    old @ahead() == continued(with_margins_moved(result), typed(@unread(), @next_id))
  }

  claim if succeeds {
    every wording in result.wordings { have_text(wording.parts) }
  }

  claim if succeeds { (old self).labels_at_delimiter() == @labels_at_text() }

  start = @input.offset()
  is_optional = @input.next() == '['
  closer = if is_optional { "]" } else { "}" }
  id = @next_id
  @next_id += 1

  var wordings: List<Wording> = [@wording(first_of: id, may_be_always: is_optional)]
  proof first_wording_opens(old @unread(), id, wordings[0], @ahead())
  while @input.eat("|") {
    invariant (old self).labels_at_delimiter() == @labels_at_delimiter()
    invariant wordings.size > 0 and every wording in wordings { have_text(wording.parts) }
    invariant old @ahead()
      == opened(id, is_optional, wordings) + moved_out(last_trail(wordings), @ahead())
    invariant id < @next_id and every wording in wordings {
      are_in_order(wording.parts) and are_between(wording.parts, id + 1, @next_id)
    }

    spec (after_bar, count) = (@unread(), @next_id)
    wording = @wording()
    proof next_wording_follows(after_bar, count, id, is_optional, wordings, wording, @ahead())
    wordings.push(wording)
  }

  if not @input.eat(closer) {
    fail @input.error_at(start, "this phrase has no closing {closer}")
  }

  proof phrase_closes(
    opened(id, is_optional, wordings),
    last_trail(wordings),
    typed(@unread(), @next_id),
  )
  Phrase { id, end: @next_id, line: @lines.line_at(start), is_optional, wordings }
}

fn Parser.wording(edit self, first_of: PhraseId? = none, may_be_always: Bool = false) -> Wording {
  proved require if first_of is some(id) { id < @next_id }
  claim if succeeds {
    are_in_order(result.parts)
      and are_between(result.parts, old @next_id, @next_id)
      and old @next_id <= @next_id
  }

  claim if succeeds { is_wording_of(result, old @unread(), old @next_id, @ahead()) }

  claim if succeeds {
    @labels_at_delimiter()
      == old @labels
        + labels_of(old @unread(), first_of)
        + labels(after_space(after_heading(old @unread())), old @next_id)
  }

  @skip_space()
  start = @input.offset()
  (score, channel_marks) = @heading(first_of, may_be_always)
  var parts = List<Part>()
  add_margin(edit parts, @leading_space())
  spec space = parsed(parts)
  rest = @parts()
  spec later = rest
  parts.append(rest)
  if not parts.any(always_prints) {
    fail @input.error_at(start, "this wording needs some words that aren't optional")
  }

  proof has_a_core_if_it_prints(later)
  proof continued_after(space, parsed(later), @ahead())
  Wording { score, marks: channel_marks, parts }
}

// Every wording has such a part. Otherwise one could earn its score and print nothing.
fn always_prints(part: Part) -> Bool {
  match part {
    :words(_) => true
    :gap(_) | :margin(_) => false
    :phrase(phrase) => not phrase.is_optional
  }
}
