// Reads the marks in a notice:
//
//     [3: an optional phrase]
//     {3: a required phrase | 1: its shorter wording}
//     [3 #bus: a phrase with a name]
//     [3 needs #bus: a phrase that depends on it]
//     [3 only @flyer: a wording for some channels]
//     [3 not @banner @text: a wording for all the others]
//     [3 always @text: an optional phrase that some channels can't leave out]
part proofs/markup

import scan
import unicode
import ./channel { Channel }
import ./channel_names
import ./characters { first_char }
import ./notice { ChannelMark, Dependency, Gap, MarkKind, Notice, Part, Phrase, PhraseId, Score }
import ./notice { Wording, Words, separators }
import ./numbering { are_between, are_in_order, holds_its_ids, is_well_numbered, reaches }
import ./spaces
import ./transcript {
  Label, Token, TypedMark, channels_of, marks_of, parsed_heading, parsed_marks, after_colon,
  after_heading, after_run, after_space, bytes, from_mark, heading_labels, labels, labels_from_mark,
  lead, lead_size, margins, moved_out, parsed, run_of, space_of, typed, typed_wording, without_lead,
}

const marks = ascii_set(`[]{}|\`)
const digits = ascii_set("0123456789")
const white_space = ascii_set(" \t\n")

// A name after `needs`, which may belong to a phrase that hasn't been read yet.
type Need { phrase: PhraseId, name: Text, offset: Size }

type Parser {
  input: scan.Scanner,
  lines: scan.LineIndex,
  channels: Set<Text>,  // those that this run prints
  next_id: PhraseId = 0,
  total_score: Int = 0,
  named: Map<Text, PhraseId> = Map(),
  needs: List<Need> = [],
  labels: ProofOnly<List<Label>> = proof_only([]),  // those that have been read
}
  claim every _, phrase in @named { phrase < @next_id }
  claim every need in @needs { need.phrase < @next_id }
  claim are_recorded(@labels, @named, @needs)

// A mark may name a default channel, or one of `channels`.
pub fn parse(source: Str, channels: [Channel] = []) -> Notice {
  claim if succeeds { is_well_numbered(result) }

  // No text, phrase, wording, score, need or channel mark that was typed is lost, moved or made up.
  claim if succeeds {
    parsed(result.parts) == typed(transcript.notice_in(source), 0)
  }

  claim if succeeds {
    transcript.are_typed_needs(result.dependencies, labels(transcript.notice_in(source), 0))
  }

  text = spaces.made_plain(source.trim_prefix("\u{feff}").replace("\r\n", "\n"))
  refuse_controls(text)

  var parser = Parser {
    input: scan.new(text),
    lines: scan.LineIndex.new(text),
    channels: channel_names.names_of(channels),
  }

  _ = parser.leading_space()
  parts = parser.parts() catch TooDeep(_) {
    fail parser.input.error("phrases are nested too deeply")
  }

  if parser.input.peek() is some(mark) {
    fail parser.input.error("this {mark} is outside any phrase. To print it, write \\{mark}")
  }

  if parts.all(is_margin) { fail parser.input.error_at(0, "the notice is empty") }
  Notice { parts, dependencies: parser.dependencies() }
}

// A terminal would act on a control character, so what's printed wouldn't be what was counted.
fn refuse_controls(text: Str) {
  var input = scan.new(text)
  _ = input.eat_chars_while(c => c is '\t' | '\n' | ' '..='~' or c >= '\u{a0}')
  if not input.is_at_end() { fail input.error("a control character can't be printed") }
}

// Reads up to the end of a wording or of the notice, and makes a margin of any white space there.
fn Parser.parts(edit self) -> List<Part> {
  max_depth 500
  claim if succeeds {
    are_numbered(result, old @next_id, @next_id) and have_text(result)
  }

  claim if succeeds {
    typed(old @unread(), old @next_id) == continued(parsed(result), @ahead())
  }

  claim if succeeds { (old self).labels_at_text() == @labels_at_mark() }
  claim if succeeds { @unread().first() is none | some(']' | '}' | '|') }

  // This step isn't needed, but it saves the prover a long search.
  proof moves_nothing(typed(@unread(), @next_id))
  spec whole = typed(@unread(), @next_id)
  var parts = List<Part>()
  loop {
    invariant are_numbered(parts, old @next_id, @next_id) and have_text(parts)
    invariant whole == continued(parsed(parts), typed(@unread(), @next_id))

    proof reads_a_run(parsed(parts), @unread(), @next_id)
    text = @text()
    if @input.peek() is not some('[' | '{') {
      trimmed = text.trim_end_chars(white_space)
      add_text(edit parts, trimmed)
      add_margin(edit parts, text[trimmed.size..])
      return parts
    }

    prove whole == continued(parsed(parts) + bytes(text.bytes), @ahead())
    phrase = @phrase()
    is_optional = phrase.is_optional
    proof reads_a_phrase(parsed(parts) + bytes(text.bytes), phrase, typed(@unread(), @next_id))
    following = with_margins_outside(phrase)
    add_text(edit parts, text, next: if is_optional { none } else { first_typed(following) })
    parts.append(following)
  }
}

// Reads up to the next mark that isn't escaped.
fn Parser.text(edit self) -> Text {
  claim if succeeds {
    result.bytes == run_of(old @unread()) and @unread() == after_run(old @unread())
  }

  claim if succeeds {
    @unread().first() is none | some('[' | ']' | '{' | '}' | '|')
  }

  var text = ""
  loop {
    invariant run_of(old @unread()) == text.bytes + run_of(@unread())
    invariant after_run(old @unread()) == after_run(@unread())

    text.add(@input.eat_until_one_of(marks))
    start = @input.offset()
    if not @input.eat(`\`) { return text }

    match @input.next() {
      some('\n') => {}
      some(mark) if mark is '[' | ']' | '{' | '}' | '|' | '\\' => text.push_char(mark)
      else => fail @input.error_at(start, `a \ goes before one of [ ] { } | \ or at a line's end`)
    }
  }
}

// `next` is the first character of a required phrase that comes straight after the text.
fn add_text(edit parts: List<Part>, text: Str, next: Char? = none) {
  claim parsed(parts) == parsed(old parts) + bytes(text.bytes)
  claim if have_text(old parts) { have_text(parts) }

  rest = text.trim_start_chars(separators)
  words = rest.trim_end_chars(separators)
  add_gap(edit parts, text[..text.size - rest.size])
  if not words.is_empty() {
    parts.push(:words(Words {
      text: words,
      next: if words.size == rest.size { next } else { none },
    }))
  }

  add_gap(edit parts, rest[words.size..])
}

// Returns the first character of the parts, with the first wording of each phrase.
fn first_typed(parts: [Part]) -> Char? {
  match try parts.first() {
    :words(words) => first_char(words.text)
    :gap(gap) | :margin(gap) => first_char(gap)
    :phrase(phrase) => first_typed(phrase.wordings[0].parts)
  }
}

fn add_gap(edit parts: List<Part>, gap: Str) {
  if not gap.is_empty() {
    parts.push(:gap(Gap.of(gap) else panic("only separators were trimmed")))
  }
}

fn add_margin(edit parts: List<Part>, margin: Str) {
  claim parsed(parts) == parsed(old parts) + margins(margin.bytes)

  if not margin.is_empty() {
    parts.push(:margin(Gap.of(margin) else panic("a margin is white space")))
  }
}

fn is_margin(part: Part) -> Bool { part is :margin(_) }

// Moves the margins that touch the phrase's brackets outside them, and drops those before a |.
// One that came out of a nested phrase is treated alike, so it can move through several brackets.
// A margin that starts a later wording stays there, since it counts only with that wording.
fn with_margins_outside(take phrase: Phrase) -> List<Part> {
  proved require holds_its_ids(phrase)
  proved require every wording in phrase.wordings { have_text(wording.parts) }
  claim are_in_order(result)
    and are_between(result, old phrase.id, old phrase.end)
    and reaches(result, old phrase.end - 1)

  claim have_text(result) and parsed(result) == with_margins_moved(old phrase)

  spec typed_wordings = phrase.wordings
  var before = List<Part>(), after = List<Part>()
  for index, edit wording in phrase.wordings {
    // This step isn't needed, but it says what's left in each wording that's done.
    invariant every at in 0..index {
      parsed_heading(phrase.wordings[at]) == parsed_heading(typed_wordings[at])
        and parsed(phrase.wordings[at].parts) == left_inside(parsed(typed_wordings[at].parts), at)
    }

    // Nor is this one, but it saves the prover a long search.
    invariant holds_its_ids(phrase) and before.all(is_margin) and after.all(is_margin)
    invariant if index == 0 {
      before.is_empty()
    } else {
      parsed(before) == lead(parsed(typed_wordings[0].parts))
        and parsed(after) == trail(parsed(typed_wordings[index - 1].parts))
    }

    first = wording.parts.find_where(part => not is_margin(part)) else panic("it has words")
    last = wording.parts.find_last_where(part => not is_margin(part)) else panic("it has words")
    proof margins_split_off(wording.parts, first, last)
    after = wording.parts.split_off(last + 1)
    if index == 0 {
      before.extend(wording.parts[..first])
      wording.parts.remove_range(0, first)
    }
  }

  proof same_wordings(phrase.wordings, typed_wordings)
  before + [:phrase(phrase)] + after
}

fn Parser.phrase(edit self) -> Phrase {
  proved require transcript.starts_phrase(@unread())
  claim if succeeds {
    result.id == old @next_id and result.end == @next_id and holds_its_ids(result)
  }

  claim if succeeds {
    old @ahead() == continued(with_margins_moved(result), typed(@unread(), @next_id))
  }

  claim if succeeds {
    every wording in result.wordings { have_text(wording.parts) }
  }

  claim if succeeds { (old self).labels_at_mark() == @labels_at_text() }

  start = @input.offset()
  is_optional = @input.next() == '['
  closer = if is_optional { "]" } else { "}" }
  id = @next_id
  @next_id += 1

  var wordings: List<Wording> = [@wording(first_of: id, may_be_always: is_optional)]
  proof first_wording_opens(old @unread(), id, wordings[0], @ahead())
  while @input.eat("|") {
    invariant (old self).labels_at_mark() == @labels_at_mark()
    invariant wordings.size > 0 and every wording in wordings { have_text(wording.parts) }
    invariant old @ahead()
      == opened(id, is_optional, wordings) + moved_out(last_trail(wordings), @ahead())
    invariant id < @next_id and every wording in wordings {
      are_in_order(wording.parts) and are_between(wording.parts, id + 1, @next_id)
    }

    spec (after_bar, count) = (@unread(), @next_id)
    wording = @wording()
    proof next_wording_follows(after_bar, count, id, is_optional, wordings, wording, @ahead())
    wordings.push(wording)
  }

  if not @input.eat(closer) {
    fail @input.error_at(start, "this phrase has no closing {closer}")
  }

  proof phrase_closes(
    opened(id, is_optional, wordings),
    last_trail(wordings),
    typed(@unread(), @next_id),
  )
  Phrase { id, end: @next_id, line: @lines.line_at(start), is_optional, wordings }
}

fn Parser.wording(edit self, first_of: PhraseId? = none, may_be_always: Bool = false) -> Wording {
  proved require if first_of is some(id) { id < @next_id }
  claim if succeeds {
    are_in_order(result.parts)
      and are_between(result.parts, old @next_id, @next_id)
      and old @next_id <= @next_id
  }

  claim if succeeds { is_wording_of(result, old @unread(), old @next_id, @ahead()) }

  claim if succeeds {
    @labels_at_mark()
      == old @labels
        + labels_of(old @unread(), first_of)
        + labels(after_space(after_heading(old @unread())), old @next_id)
  }

  @skip_space()
  start = @input.offset()
  (score, channel_marks) = @heading(first_of, may_be_always)
  var parts = List<Part>()
  add_margin(edit parts, @leading_space())
  spec space = parsed(parts)
  rest = @parts()
  spec later = rest
  parts.append(rest)
  if not parts.any(always_prints) {
    fail @input.error_at(start, "this wording needs some words that aren't optional")
  }

  proof has_a_core_if_it_prints(later)
  proof continued_after(space, parsed(later), @ahead())
  Wording { score, marks: channel_marks, parts }
}

// Reads a wording's score, any name, needs and channel marks, and the colon and the one space that
// end them.
fn Parser.heading(
  edit self,
  first_of: PhraseId?,
  may_be_always: Bool,
) -> (Score, List<ChannelMark>) {
  proved require if first_of is some(id) { id < @next_id }
  claim if succeeds {
    parsed_int((old @unread())[..(old @unread()).skip(0, digits)]) == result.0
      and parsed_marks(result.1) == marks_of(old @unread())
      and @unread() == after_heading(old @unread())
      and @labels == old @labels + labels_of(old @unread(), first_of)
  }

  start = @input.offset()
  score = @score()
  @skip_space()
  if @is_at_name_or_needs() {
    phrase = first_of else fail @input.error("a name or a need goes on a phrase's first wording")
    @name_and_needs(phrase)
  }

  channel_marks = @channel_marks(may_be_always)

  // The space tells a score from a time. Without it, [10:30 sharp] would print as "30 sharp".
  if not @input.eat(":") or @input.peek() is not some(' ' | '\t' | '\n') {
    fail @input.error_at(start, "a score is followed by a colon and a space, as in [3: words]")
  }

  prove @unread() == after_colon(old @unread())
  _ = @input.eat(" ")
  (score, channel_marks)
}

fn Parser.is_at_name_or_needs(self) -> Bool {
  @input.rest.starts_with("#") or @input.rest.starts_with("needs")
}

fn Parser.skip_space(edit self) {
  claim @unread() == (old @unread()).trim_start_chars(white_space)
  claim is_same_heading(@unread(), old @unread())

  proof skips_nothing_of_note(@unread(), @unread().skip(0, white_space))
  @input.skip_while(white_space)
}

// Reads white space, which a \ at a line's end doesn't interrupt.
fn Parser.leading_space(edit self) -> Text {
  claim result.bytes == space_of(old @unread()) and @unread() == after_space(old @unread())

  var space: Text = @input.eat_while(white_space)
  while @input.eat("\\\n") {
    invariant @unread().skip(0, white_space) == 0
    invariant space_of(old @unread()) == space.bytes + space_of(@unread())
    invariant after_space(old @unread()) == after_space(@unread())

    space.add(@input.eat_while(white_space))
  }

  space
}

// Every wording has such a part. Otherwise one could earn its score and print nothing.
fn always_prints(part: Part) -> Bool {
  match part {
    :words(_) => true
    :gap(_) | :margin(_) => false
    :phrase(phrase) => not phrase.is_optional
  }
}

fn Parser.score(edit self) -> Score {
  claim if succeeds {
    parsed_int((old @unread())[..(old @unread()).skip(0, digits)]) == result
      and @unread() == (old @unread()).trim_start_chars(digits)
  }

  claim is_same_heading(@unread(), old @unread())

  proof skips_nothing_of_note(@unread(), @unread().skip(0, digits))
  start = @input.offset()
  written = @input.eat_while(digits)
  if written.is_empty() {
    fail @input.error("a wording starts with its score, as in [3: words]")
  }

  // If the sum of all the scores fits in an Int, so does that of any version.
  number = written.to_int() else fail @input.error_at(start, "this score is too large")
  @total_score =
    @total_score.checked_add(number) else fail @input.error_at(start, "this score is too large")
  Score.of(number) else fail @input.error_at(start, "a score is at least 1")
}

fn Parser.name_and_needs(edit self, phrase: PhraseId) {
  proved require phrase < @next_id
  claim after_colon(@unread()) == after_colon(old @unread())
  claim if succeeds and may_follow_name(@unread()) and is_past_labels(@unread()) {
    @labels == old @labels + heading_labels(old @unread(), phrase, false)
      and marks_of(@unread()) == marks_of(old @unread())
  }

  start = @input.offset()
  if @name("#") is some(name) {
    if @named.has(name) { fail @input.error_at(start, "two phrases are named #{name}") }
    @labels = proof_only(@labels + [Label { phrase, name: name.bytes, is_need: false }])
    @named[name] = phrase
  }

  spec before_needs = @unread()
  if not @input.eat("needs") { return }

  proof skips_needs(before_needs, phrase)
  @skip_space()
  if @input.peek() != '#' {
    fail @input.error("expected a name, as in [2 needs #bus: words]")
  }

  loop {
    invariant after_colon(@unread()) == after_colon(old @unread())
    invariant if may_follow_name(@unread()) {
      @labels + heading_labels(@unread(), phrase, true)
          == old @labels + heading_labels(old @unread(), phrase, false)
        and marks_of(@unread()) == marks_of(old @unread())
    }

    offset = @input.offset()
    name = @name("#") else return
    @labels = proof_only(@labels + [Label { phrase, name: name.bytes, is_need: true }])
    @needs.push(Need { phrase, name, offset })
  }
}

fn Parser.channel_marks(edit self, may_be_always: Bool) -> List<ChannelMark> {
  claim if succeeds { skips_no_label(old @unread(), @unread()) }
  claim if succeeds and @unread().starts_with(":") {
    may_follow_name(old @unread()) and parsed_marks(result) == marks_of(old @unread())
  }

  var found = List<ChannelMark>()
  while MarkKind.all.first_where(kind => starts_with_word(@input.rest, kind.word)) is some(kind) {
    invariant if may_follow_name(@unread()) {
      may_follow_name(old @unread())
        and parsed_marks(found) + marks_of(@unread()) == marks_of(old @unread())
    }

    if misplacement(kind, found.last()?.kind, may_be_always) is some(message) {
      fail @input.error(message)
    }

    found.append(@channels_after(kind))
  }

  if not found.is_empty() and @is_at_name_or_needs() {
    fail @input.error("a name and needs go before any channels")
  }

  found
}

// Says what's wrong with a mark that comes after one of the `earlier` kind.
table misplacement(kind: MarkKind, earlier: MarkKind?, may_be_always: Bool) -> Str? {
  :always          | _             | false => "`always` goes on an optional phrase's first wording"
  :always          | some(:always) | _     => "a phrase can have just one `always`"
  :only or :except | some(:always) | _     => "`only` or `not` goes before `always`"
  :only or :except | some(_)       | _     => "a wording can have just one `only` or `not`"
  else                                     => none
}

fn starts_with_word(text: Str, word: Str) -> Bool {
  text.strip_prefix(word) is some(rest)
    and not (first_char(rest) is some(next) and is_name_char(next))
}

// Reads a mark's word, which comes next, and then its channels.
fn Parser.channels_after(edit self, kind: MarkKind) -> List<ChannelMark> {
  proved require @unread().starts_with(kind.word)
  claim if succeeds { skips_no_label(old @unread(), @unread()) }
  claim if succeeds and may_follow_name(@unread()) {
    parsed_marks(result) + marks_of(@unread()) == marks_of(old @unread())
  }

  proof skips_plain_bytes(@unread(), kind.word.size)
  start = @input.offset()
  _ = @input.eat(kind.word)
  prove marks_of(old @unread()) == channels_of(@unread(), kind)
  proof skips_space_before_channel(@unread())
  @skip_space()
  if @input.peek() != '@' {
    fail @input.error_at(start, "expected a channel, as in [2 {kind.word} @flyer: words]")
  }

  var found = List<ChannelMark>()
  loop {
    invariant skips_no_label(old @unread(), @unread())
    invariant if may_follow_name(@unread()) {
      parsed_marks(found) + channels_of(@unread(), kind) == marks_of(old @unread())
    }

    offset = @input.offset()
    name = @name("@") else return found
    if channel_names.mistake_in_mark(name, @channels) is some(message) {
      fail @input.error_at(offset, message)
    }

    found.push(ChannelMark { kind, channel: name })
  }
}

// Reads a #name or an @name, and the white space after it, if one comes next.
fn Parser.name(edit self, sign: Str) -> Text? {
  proved require sign == "#" or sign == "@"
  claim after_colon(@unread()) == after_colon(old @unread())
  claim if succeeds { (result is none) == not (old @unread()).starts_with(sign) }
  claim if succeeds and result is none { @unread() == old @unread() }
  claim if succeeds and result is some(name) and may_follow_name(@unread()) {
    if sign == "#" {
      is_label(old @unread(), name.bytes, @unread())
    } else {
      is_channel(old @unread(), name.bytes, @unread())
    }
  }

  claim if succeeds and sign == "@" { skips_no_label(old @unread(), @unread()) }

  if not @input.eat(sign) { return none }

  spec start = @unread()
  name: Text = @input.eat_chars_while(is_name_char)
  prove every byte in name.bytes { byte is not ':' | '#' | '@' | ' ' | '\t' | '\n' }
  prove start == name.bytes + @unread()
  proof skips_no_colon(start, name.size)
  if name.is_empty() { fail @input.error("expected a name after the {sign}") }
  spec after_name = @unread()
  proof if sign == "@" { skips_plain_bytes(old @unread(), 1 + name.size) }
  proof skips_space_before_channel(after_name)
  @skip_space()
  prove if may_follow_name(@unread()) { start.find_in_or_end(transcript.name_ends) == name.size }
  prove (old @unread())[1..] == start and start[name.size..] == after_name
  name
}

fn is_name_char(c: Char) -> Bool {
  claim if c is ':' | '#' | '@' | ' ' | '\t' | '\n' { not result }
  claim if c is 'n' | 'o' | 'a' { result }

  unicode.is_letter(c) or c.is_digit() or c is '-' | '_'
}

fn Parser.dependencies(self) -> List<Dependency> {
  claim if succeeds { transcript.are_typed_needs(result, @labels) }
  claim if succeeds {
    every dependency in result { dependency.phrase < @next_id and dependency.needs < @next_id }
  }

  @needs.map(need => {
    needs = @named.get(need.name)
      else fail @input.error_at(need.offset, "no phrase is named #{need.name}")
    Dependency { phrase: need.phrase, needs }
  })
}
