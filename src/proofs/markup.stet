// Why the parser agrees with transcript.stet. Each of its functions claims that what it has read,
// followed by the transcript of what's still unread, is the transcript that it started with.
part of markup

spec fn Parser.unread(self) -> [u8] { @input.rest.bytes }

// The phrases have ids from `first` up to `end`, and the last of them reaches that end.
spec fn are_numbered(parts: [Part], first: Int, end: Int) -> Bool {
  are_in_order(parts)
    and are_between(parts, first, end)
    and first <= end
    and (first == end or reaches(parts, end - 1))
}

// The tokens that are still to come, when the parser is at a delimiter.
spec fn Parser.ahead(self) -> [Token] { from_delimiter(@unread(), @next_id) }

// Each part but a margin has at least one token.
spec fn have_text(parts: [Part]) -> Bool {
  every part in parts { part is not :words(Words { text: "", .. }) | :gap("") }
}

// A wording's tokens are its lead, its core and its trail. The first and the last are margins.
spec fn trail_start(tokens: [Token]) -> Int {
  if tokens.find_last_where(token => token is not :margin(_)) is some(last) { last + 1 } else { 0 }
}

spec fn trail(tokens: [Token]) -> [Token] { tokens[trail_start(tokens)..] }

spec fn has_core(tokens: [Token]) -> Bool {
  any token in tokens { token is not :margin(_) }
}

spec fn core(tokens: [Token]) -> [Token] {
  if has_core(tokens) { tokens[lead_size(tokens)..trail_start(tokens)] } else { [] }
}

// Only a phrase's first wording gives up its lead.
spec fn left_inside(tokens: [Token], index: Int) -> [Token] {
  if index == 0 { core(tokens) } else { tokens[..trail_start(tokens)] }
}

// What has been parsed, followed by what's to come. Only then is it known where its trail goes.
spec fn continued(tokens: [Token], later: [Token]) -> [Token] {
  opaque

  tokens[..trail_start(tokens)] + moved_out(trail(tokens), later)
}

spec fn is_wording_of(wording: Wording, text: [u8], count: Int, later: [Token]) -> Bool {
  have_text(wording.parts)
    and has_core(parsed(wording.parts))
    and parsed_heading(wording) == transcript.heading_of(text)
    and typed_wording(text, count) == continued(parsed(wording.parts), later)
}

// A phrase's tokens as far as its closing bracket.
spec fn opened(id: Int, is_optional: Bool, wordings: [Wording]) -> [Token] {
  first = wordings.first() else return []
  lead(parsed(first.parts)) + [Token.open(id, is_optional)] + insides(wordings)
}

spec fn insides(wordings: [Wording]) -> [Token] {
  last = wordings.last() else return []
  insides(wordings[..wordings.size - 1])
    + [Token.wording(parsed_heading(last))]
    + left_inside(parsed(last.parts), wordings.size - 1)
}

spec fn last_trail(wordings: [Wording]) -> [Token] {
  claim not has_core(result)

  if wordings.last() is some(last) { trail(parsed(last.parts)) } else { [] }
}

spec fn with_margins_moved(phrase: Phrase) -> [Token] {
  opaque

  opened(phrase.id, phrase.is_optional, phrase.wordings)
    + [Token.close]
    + last_trail(phrase.wordings)
}

proof fn continued_from(start: [Token], space: [Token], later: [Token]) {
  require start.last() is not some(:margin(_)) and not has_core(space)
  claim continued(start + space, later) == start + moved_out(space, later)
}

proof fn continued_after(earlier: [Token], tokens: [Token], later: [Token]) {
  require has_core(tokens)
  claim continued(earlier + tokens, later) == earlier + continued(tokens, later)
  claim has_core(earlier + tokens)
}

proof fn moved_out_twice(first: [Token], second: [Token], later: [Token]) {
  require not has_core(second)
  claim moved_out(first, moved_out(second, later)) == moved_out(first + second, later)

  if later.first() is some(:close) { moved_out_twice(first, second, later[1..]) }
}

proof fn continued_twice(earlier: [Token], tokens: [Token], later: [Token]) {
  require tokens.first() is not some(:close | :wording(_))
  claim continued(earlier, continued(tokens, later)) == continued(earlier + tokens, later)

  start = earlier[..trail_start(earlier)]
  if has_core(tokens) {
    // The tokens have text of their own, so the earlier ones stay where they are.
    continued_after(earlier, tokens, later)

    // Nor do they start with a bracket or a | that white space could move past.
    prove continued(tokens, later).first() == tokens.first()
  } else {
    // The tokens are all white space, so they move out together with what trails the earlier ones.
    moved_out_twice(trail(earlier), tokens, later)

    // What's left is the same text, split at the start of that white space.
    continued_from(start, trail(earlier) + tokens, later)
  }
}

proof fn reads_a_run(earlier: [Token], text: [u8], count: Int) {
  spec run = run_of(text)
  spec words = if transcript.starts_phrase(after_run(text)) {
    run
  } else {
    run.trim_end_chars(white_space)
  }

  spec space = run[words.size..]
  spec later = from_delimiter(after_run(text), count)
  claim continued(earlier, typed(text, count))
    == continued(earlier + bytes(words) + margins(space), later)

  continued_from(bytes(words), margins(space), later)
  continued_twice(earlier, bytes(words) + margins(space), later)
}

proof fn moves_nothing(later: [Token]) { claim moved_out([], later) == later }

proof fn reads_a_phrase(earlier: [Token], phrase: Phrase, later: [Token]) {
  spec tokens = with_margins_moved(phrase)
  claim continued(earlier, continued(tokens, later)) == continued(earlier + tokens, later)

  // A phrase starts with a margin or its bracket, so no white space moves past its start.
  continued_twice(earlier, tokens, later)
}

proof fn first_wording_opens(text: [u8], id: Int, wording: Wording, later: [Token]) {
  require transcript.starts_phrase(text) and is_wording_of(wording, text[1..], id + 1, later)
  claim from_delimiter(text, id)
    == opened(id, text[0] == '[', [wording]) + moved_out(last_trail([wording]), later)
}

proof fn next_wording_follows(
  after_bar: [u8],
  count: Int,
  id: Int,
  is_optional: Bool,
  wordings: [Wording],
  wording: Wording,
  later: [Token],
) {
  require wordings.size > 0 and is_wording_of(wording, after_bar, count, later)
  claim opened(id, is_optional, wordings)
      + moved_out(last_trail(wordings), from_delimiter(['|'] + after_bar, count))
    == opened(id, is_optional, wordings + [wording])
      + moved_out(last_trail(wordings + [wording]), later)
}

proof fn phrase_closes(start: [Token], space: [Token], later: [Token]) {
  require not has_core(space)
  claim start + moved_out(space, [Token.close] + later)
    == continued(start + [Token.close] + space, later)
}

proof fn has_core_unless_margin(part: Part) {
  require have_text([part])
  claim if part is :margin(_) {
    not has_core(transcript.parsed_part(part))
  } else {
    tokens = transcript.parsed_part(part)
    tokens.size > 0 and tokens[0] is not :margin(_) and tokens[tokens.size - 1] is not :margin(_)
  }
}

proof fn has_a_core_if_it_prints(parts: [Part]) {
  require have_text(parts)
  claim has_core(parsed(parts)) == any part in parts { part is not :margin(_) }

  if parts.last() is some(last) {
    has_a_core_if_it_prints(parts[..parts.size - 1])
    has_core_unless_margin(last)
  }
}

proof fn margins_split_off(parts: [Part], first: Size, last: Size) {
  require have_text(parts) and first <= last < parts.size
  require parts[first] is not :margin(_) and parts[last] is not :margin(_)
  require every at, part in parts { first <= at <= last or part is :margin(_) }
  claim parsed(parts[..first]) == lead(parsed(parts))
  claim parsed(parts[first..last + 1]) == core(parsed(parts))
  claim parsed(parts[..last + 1]) == parsed(parts)[..trail_start(parsed(parts))]
  claim parsed(parts[last + 1..]) == trail(parsed(parts))

  middle = parsed(parts[first..last + 1])
  has_a_core_if_it_prints(parts[..first])
  has_a_core_if_it_prints(parts[last + 1..])
  has_core_unless_margin(parts[first])
  has_core_unless_margin(parts[last])
  prove parts == parts[..first] + parts[first..last + 1] + parts[last + 1..]
  prove middle == transcript.parsed_part(parts[first]) + parsed(parts[first + 1..last + 1])
}

proof fn same_wordings(trimmed: [Wording], wordings: [Wording]) {
  require trimmed.size == wordings.size
  require every at, wording in wordings {
    parsed_heading(trimmed[at]) == parsed_heading(wording)
      and parsed(trimmed[at].parts) == left_inside(parsed(wording.parts), at)
  }

  claim trimmed.flat_map(
    wording => [Token.wording(parsed_heading(wording))] + parsed(wording.parts)
  ) == insides(wordings)

  if wordings.size > 0 {
    same_wordings(trimmed[..trimmed.size - 1], wordings[..wordings.size - 1])
  }
}
