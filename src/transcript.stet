// What a notice says, read from left to right by the rules in README.md, with no tree and no
// Scanner. It's only for claims, and says nothing useful about a notice that has a mistake.
import ./notice { ChannelMark, Dependency, MarkKind, Part, Wording }
import ./pasted

const delimiters = ascii_set(`[]{}|\`)
const digits = ascii_set("0123456789")
const white_space = ascii_set(" \t\n")
pub const name_ends = ascii_set(" \t\n#@:")

// A `margin` is a byte of white space from just inside a bracket, or from the notice's end.
pub spec type Token =
  | byte(u8)
  | margin(u8)
  | open(id: Int, is_optional: Bool)
  | wording(Heading)
  | close

// A wording's heading, apart from any name and needs.
pub spec data Heading { score: Int, marks: [TypedMark] }

pub spec data TypedMark { kind: MarkKind, channel: [u8] }

// A byte-order mark and white space at the start are dropped, and CR LF is one line break. The
// claim in pasted.stet says what becomes of Unicode's other line breaks and spaces.
pub spec fn notice_in(source: Str) -> [u8] {
  after_space(pasted.with_plain_characters(source.trim_prefix("\u{feff}").replace("\r\n", "\n")))
}

// `count` is the number of phrases that were opened before the text.
pub spec fn typed(text: [u8], count: Int) -> [Token] {
  decreases (text.size, 1)

  run = run_of(text)
  rest = after_run(text)
  if starts_phrase(rest) { return bytes(run) + from_delimiter(rest, count) }

  words = run.trim_end_chars(white_space)
  bytes(words) + moved_out(margins(run[words.size..]), from_delimiter(rest, count))
}

pub spec fn starts_phrase(text: [u8]) -> Bool { text.first() is some('[' | '{') }

// White space that starts a first wording stands before the bracket, and that of a later one stays
// in its wording.
pub spec fn from_delimiter(text: [u8], count: Int) -> [Token] {
  decreases (text.size, 0)

  delimiter = text.first() else return []
  rest = text[1..]
  if delimiter is ']' | '}' { return [Token.close] + typed(rest, count) }

  body = typed_wording(rest, if delimiter == '|' { count } else { count + 1 })
  heading = [Token.wording(heading_of(rest))]
  if delimiter == '|' { return heading + body }

  lead(body) + [Token.open(count, delimiter == '[')] + heading + without_lead(body)
}

pub spec fn typed_wording(text: [u8], count: Int) -> [Token] {
  decreases (text.size, 2)

  body = after_heading(text)
  margins(space_of(body)) + typed(after_space(body), count)
}

// White space moves out through each closing bracket that it touches, and is padding before a |.
pub spec fn moved_out(space: [Token], later: [Token]) -> [Token] {
  match later.first() {
    some(:close) => [Token.close] + moved_out(space, later[1..])
    some(:wording(_)) => later
    else => space + later
  }
}

// The text up to the next delimiter that isn't escaped, as it's printed.
pub spec fn run_of(text: [u8]) -> [u8] {
  decreases text.size

  end = text.find_in_or_end(delimiters)
  if end + 2 > text.size or text[end] != '\\' { return text[..end] }
  text[..end] + (if text[end + 1] == '\n' { [] } else { [text[end + 1]] }) + run_of(text[end + 2..])
}

pub spec fn after_run(text: [u8]) -> [u8] {
  decreases text.size
  claim result.size <= text.size

  end = text.find_in_or_end(delimiters)
  if end + 2 > text.size or text[end] != '\\' { text[end..] } else { after_run(text[end + 2..]) }
}

// The white space that the text starts with, across any joined lines.
pub spec fn space_of(text: [u8]) -> [u8] {
  decreases text.size

  end = text.skip(0, white_space)
  if text[end..].starts_with("\\\n") {
    text[..end] + space_of(text[end + 2..])
  } else {
    text[..end]
  }
}

pub spec fn after_space(text: [u8]) -> [u8] {
  decreases text.size
  claim result.size <= text.size

  rest = text.trim_start_chars(white_space)
  if rest.starts_with("\\\n") { after_space(rest[2..]) } else { rest }
}

pub spec fn heading_of(text: [u8]) -> Heading {
  Heading { score: score_of(text), marks: marks_of(text) }
}

spec fn score_of(heading: [u8]) -> Int {
  text = heading.trim_start_chars(white_space)
  parsed_int(text[..text.skip(0, digits)]) else 0
}

// The word of a mark may also be part of a #name, where it means nothing.
pub spec fn marks_of(heading: [u8]) -> [TypedMark] {
  decreases (heading.size, 0)

  if heading.first() is none | some(':') { return [] }
  if heading.starts_with("only") { return channels_of(heading[4..], :only) }
  if heading.starts_with("not") { return channels_of(heading[3..], :except) }
  if heading.starts_with("always") { return channels_of(heading[6..], :always) }

  rest = heading[1..]
  marks_of(if heading[0] == '#' { rest[rest.find_in_or_end(name_ends)..] } else { rest })
}

// The channels that come after a mark's word, and then the rest of the heading's marks.
pub spec fn channels_of(text: [u8], kind: MarkKind) -> [TypedMark] {
  decreases (text.size, 1)

  first = text.first() else return []
  rest = text[1..]
  if white_space.has(first) { return channels_of(rest, kind) }
  if first != '@' { return marks_of(text) }

  end = rest.find_in_or_end(name_ends)
  [TypedMark { kind, channel: rest[..end] }] + channels_of(rest[end..], kind)
}

// A heading ends with its colon, and the one space that follows.
pub spec fn after_heading(text: [u8]) -> [u8] {
  claim result.size <= text.size

  rest = after_colon(text)
  if rest.first() == ' ' { rest[1..] } else { rest }
}

pub spec fn after_colon(text: [u8]) -> [u8] {
  claim result.size <= text.size

  at = text.find(':') else return []
  text[at + 1..]
}

// A #name in a phrase's heading. It's the phrase's own, unless it comes after `needs`.
pub spec data Label { phrase: Int, name: [u8], is_need: Bool }

// A label on a later wording is a mistake, so this belongs to no phrase.
pub const no_phrase = -1

pub spec fn labels(text: [u8], count: Int) -> [Label] {
  decreases (text.size, 1)

  labels_from_delimiter(after_run(text), count)
}

pub spec fn labels_from_delimiter(text: [u8], count: Int) -> [Label] {
  decreases (text.size, 0)

  delimiter = text.first() else return []
  rest = text[1..]
  body = after_space(after_heading(rest))
  match delimiter {
    '[' | '{' => heading_labels(rest, count, false) + labels(body, count + 1)
    '|' => heading_labels(rest, no_phrase, false) + labels(body, count)
    else => labels(rest, count)
  }
}

pub spec fn heading_labels(text: [u8], phrase: Int, is_need: Bool) -> [Label] {
  decreases text.size

  if text.first() is none | some(':') { return [] }
  rest = text[1..]
  if text[0] != '#' {
    return heading_labels(rest, phrase, is_need or text.starts_with("needs"))
  }

  end = rest.find_in_or_end(name_ends)
  [Label { phrase, name: rest[..end], is_need }] + heading_labels(rest[end..], phrase, is_need)
}

// There's a dependency for each need, on the one phrase that has that name, and there are no
// others.
pub spec fn are_typed_needs(dependencies: [Dependency], typed_labels: [Label]) -> Bool {
  needs = typed_labels.filter(label => label.is_need)
  names = typed_labels.filter(label => not label.is_need)
  dependencies.size == needs.size and every at, need in needs {
    dependencies[at].phrase == need.phrase
      and (any label in names { label.name == need.name })
      and every label in names {
        if label.name == need.name { label.phrase == dependencies[at].needs }
      }
  }
}

// The same tokens, for a notice that has been parsed.
pub spec fn parsed(parts: [Part]) -> [Token] { parts.flat_map(part => parsed_part(part)) }

pub spec fn parsed_part(part: Part) -> [Token] {
  match part {
    :words(words) => bytes(words.text.bytes)
    :gap(gap) => bytes(gap.bytes)
    :margin(margin) => margins(margin.bytes)
    :phrase(phrase) => [Token.open(phrase.id, phrase.is_optional)]
      + phrase.wordings.flat_map(
        wording => [Token.wording(parsed_heading(wording))] + parsed(wording.parts)
      )
      + [Token.close]
  }
}

pub spec fn parsed_heading(wording: Wording) -> Heading {
  Heading { score: wording.score, marks: parsed_marks(wording.marks) }
}

pub spec fn parsed_marks(found: [ChannelMark]) -> [TypedMark] {
  found.map(mark => TypedMark { kind: mark.kind, channel: mark.channel.bytes })
}

pub spec fn bytes(text: [u8]) -> [Token] { text.map(byte => Token.byte(byte)) }

pub spec fn margins(space: [u8]) -> [Token] { space.map(byte => Token.margin(byte)) }

pub spec fn lead(tokens: [Token]) -> [Token] { tokens[..lead_size(tokens)] }

pub spec fn without_lead(tokens: [Token]) -> [Token] { tokens[lead_size(tokens)..] }

pub spec fn lead_size(tokens: [Token]) -> Int {
  tokens.find_where(token => token is not :margin(_)) else tokens.size
}
