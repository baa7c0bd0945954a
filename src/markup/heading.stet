// Reads a wording's heading, which is its score, name, needs and marks, and ties each need to the
// phrase that it names.
part of markup

const digits = ascii_set("0123456789")

// A name after `needs`, which may belong to a phrase that hasn't been read yet.
type Need { phrase: PhraseId, name: Text, offset: Size }

// Reads a wording's score, any name, needs and channel marks, and the colon and the one space that
// end them.
fn Parser.heading(
  edit self,
  first_of: PhraseId?,
  may_be_always: Bool,
) -> (Score, List<ChannelMark>) {
  proved require if first_of is some(id) { id < @next_id }
  claim if succeeds {
    parsed_int((old @unread())[..(old @unread()).skip(0, digits)]) == result.0
      and parsed_marks(result.1) == marks_of(old @unread())
      and @unread() == after_heading(old @unread())
      and @labels == old @labels + labels_of(old @unread(), first_of)
  }

  start = @input.offset()
  score = @score()
  @skip_space()
  if @is_at_name_or_needs() {
    phrase = first_of else fail @input.error("a name or a need goes on a phrase's first wording")
    @name_and_needs(phrase)
  }

  channel_marks = @channel_marks(may_be_always)

  // The space tells a score from a time. Without it, [10:30 sharp] would print as "30 sharp".
  if not @input.eat(":") or @input.peek() is not some(' ' | '\t' | '\n') {
    fail @input.error_at(start, "a score is followed by a colon and a space, as in [3: words]")
  }

  prove @unread() == after_colon(old @unread())
  _ = @input.eat(" ")
  (score, channel_marks)
}

fn Parser.is_at_name_or_needs(self) -> Bool {
  @input.rest.starts_with("#") or @input.rest.starts_with("needs")
}

fn Parser.skip_space(edit self) {
  claim @unread() == (old @unread()).trim_start_chars(white_space)
  claim is_same_heading(@unread(), old @unread())

  proof skips_nothing_of_note(@unread(), @unread().skip(0, white_space))
  @input.skip_while(white_space)
}

fn Parser.score(edit self) -> Score {
  claim if succeeds {
    parsed_int((old @unread())[..(old @unread()).skip(0, digits)]) == result
      and @unread() == (old @unread()).trim_start_chars(digits)
  }

  claim is_same_heading(@unread(), old @unread())

  proof skips_nothing_of_note(@unread(), @unread().skip(0, digits))
  start = @input.offset()
  written = @input.eat_while(digits)
  if written.is_empty() {
    fail @input.error("a wording starts with its score, as in [3: words]")
  }

  // If the sum of all the scores fits in an Int, so does that of any version.
  number = written.to_int() else fail @input.error_at(start, "this score is too large")
  @total_score =
    @total_score.checked_add(number) else fail @input.error_at(start, "this score is too large")
  Score.of(number) else fail @input.error_at(start, "a score is at least 1")
}

fn Parser.name_and_needs(edit self, phrase: PhraseId) {
  proved require phrase < @next_id
  claim after_colon(@unread()) == after_colon(old @unread())
  claim if succeeds and may_follow_name(@unread()) and is_past_labels(@unread()) {
    @labels == old @labels + heading_labels(old @unread(), phrase, false)
      and marks_of(@unread()) == marks_of(old @unread())
  }

  start = @input.offset()
  if @name("#") is some(name) {
    if @named.has(name) { fail @input.error_at(start, "two phrases are named #{name}") }
    @labels = proof_only(@labels + [Label { phrase, name: name.bytes, is_need: false }])
    @named[name] = phrase
  }

  spec before_needs = @unread()
  if not @input.eat("needs") { return }

  proof skips_needs(before_needs, phrase)
  @skip_space()
  if @input.peek() != '#' {
    fail @input.error("expected a name, as in [2 needs #bus: words]")
  }

  loop {
    invariant after_colon(@unread()) == after_colon(old @unread())
    invariant if may_follow_name(@unread()) {
      @labels + heading_labels(@unread(), phrase, true)
          == old @labels + heading_labels(old @unread(), phrase, false)
        and marks_of(@unread()) == marks_of(old @unread())
    }

    offset = @input.offset()
    name = @name("#") else return
    @labels = proof_only(@labels + [Label { phrase, name: name.bytes, is_need: true }])
    @needs.push(Need { phrase, name, offset })
  }
}

fn Parser.channel_marks(edit self, may_be_always: Bool) -> List<ChannelMark> {
  claim if succeeds { skips_no_label(old @unread(), @unread()) }
  claim if succeeds and @unread().starts_with(":") {
    may_follow_name(old @unread()) and parsed_marks(result) == marks_of(old @unread())
  }

  var found = List<ChannelMark>()
  while MarkKind.all.first_where(kind => starts_with_word(@input.rest, kind.word)) is some(kind) {
    invariant if may_follow_name(@unread()) {
      may_follow_name(old @unread())
        and parsed_marks(found) + marks_of(@unread()) == marks_of(old @unread())
    }

    if misplacement(kind, found.last()?.kind, may_be_always) is some(message) {
      fail @input.error(message)
    }

    found.append(@channels_after(kind))
  }

  if not found.is_empty() and @is_at_name_or_needs() {
    fail @input.error("a name and needs go before any channels")
  }

  found
}

// Says what's wrong with a mark that comes after one of the `earlier` kind.
table misplacement(kind: MarkKind, earlier: MarkKind?, may_be_always: Bool) -> Str? {
  :always          | _             | false => "`always` goes on an optional phrase's first wording"
  :always          | some(:always) | _     => "a phrase can have just one `always`"
  :only or :except | some(:always) | _     => "`only` or `not` goes before `always`"
  :only or :except | some(_)       | _     => "a wording can have just one `only` or `not`"
  else                                     => none
}

fn starts_with_word(text: Str, word: Str) -> Bool {
  text.strip_prefix(word) is some(rest)
    and not (first_char(rest) is some(next) and is_name_char(next))
}

// Reads a mark's word, which comes next, and then its channels.
fn Parser.channels_after(edit self, kind: MarkKind) -> List<ChannelMark> {
  proved require @unread().starts_with(kind.word)
  claim if succeeds { skips_no_label(old @unread(), @unread()) }
  claim if succeeds and may_follow_name(@unread()) {
    parsed_marks(result) + marks_of(@unread()) == marks_of(old @unread())
  }

  proof skips_plain_bytes(@unread(), kind.word.size)
  start = @input.offset()
  _ = @input.eat(kind.word)
  prove marks_of(old @unread()) == channels_of(@unread(), kind)
  proof skips_space_before_channel(@unread())
  @skip_space()
  if @input.peek() != '@' {
    fail @input.error_at(start, "expected a channel, as in [2 {kind.word} @flyer: words]")
  }

  var found = List<ChannelMark>()
  loop {
    invariant skips_no_label(old @unread(), @unread())
    invariant if may_follow_name(@unread()) {
      parsed_marks(found) + channels_of(@unread(), kind) == marks_of(old @unread())
    }

    offset = @input.offset()
    name = @name("@") else return found
    if channel_names.mistake_in_mark(name, @channels) is some(message) {
      fail @input.error_at(offset, message)
    }

    found.push(ChannelMark { kind, channel: name })
  }
}

// Reads a #name or an @name, and the white space after it, if one comes next.
fn Parser.name(edit self, sign: Str) -> Text? {
  proved require sign == "#" or sign == "@"
  claim after_colon(@unread()) == after_colon(old @unread())
  claim if succeeds { (result is none) == not (old @unread()).starts_with(sign) }
  claim if succeeds and result is none { @unread() == old @unread() }
  claim if succeeds and result is some(name) and may_follow_name(@unread()) {
    if sign == "#" {
      is_label(old @unread(), name.bytes, @unread())
    } else {
      is_channel(old @unread(), name.bytes, @unread())
    }
  }

  claim if succeeds and sign == "@" { skips_no_label(old @unread(), @unread()) }

  if not @input.eat(sign) { return none }

  spec start = @unread()
  name: Text = @input.eat_chars_while(is_name_char)
  prove every byte in name.bytes { byte is not ':' | '#' | '@' | ' ' | '\t' | '\n' }
  prove start == name.bytes + @unread()
  proof skips_no_colon(start, name.size)
  if name.is_empty() { fail @input.error("expected a name after the {sign}") }
  spec after_name = @unread()
  proof if sign == "@" { skips_plain_bytes(old @unread(), 1 + name.size) }
  proof skips_space_before_channel(after_name)
  @skip_space()
  prove if may_follow_name(@unread()) { start.find_in_or_end(transcript.name_ends) == name.size }
  prove (old @unread())[1..] == start and start[name.size..] == after_name
  name
}

fn is_name_char(c: Char) -> Bool {
  claim if c is ':' | '#' | '@' | ' ' | '\t' | '\n' { not result }
  claim if c is 'n' | 'o' | 'a' { result }

  unicode.is_letter(c) or c.is_digit() or c is '-' | '_'
}

fn Parser.dependencies(self) -> List<Dependency> {
  claim if succeeds { transcript.are_typed_needs(result, @labels) }
  claim if succeeds {
    every dependency in result { dependency.phrase < @next_id and dependency.needs < @next_id }
  }

  @needs.map(need => {
    needs = @named.get(need.name)
      else fail @input.error_at(need.offset, "no phrase is named #{need.name}")
    Dependency { phrase: need.phrase, needs }
  })
}
