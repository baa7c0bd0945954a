// A slow, plain model that writes out every version of a small, random notice. It calls none of the
// program's code.
import random
import ./model_mending { as_margin, is_letter_or_digit, margin_stand_ins, mended, without_edges }

type Item = text(Text) | joined_line | marked(Marked)

type Marked {
  number: Int,
  line: Int,
  is_optional: Bool,
  always: List<Text>,
  options: List<Alternative>,
}

// `lead` and `trail` are the white space at a wording's ends, apart from the space after its colon.
type Alternative { score: Int, audience: Audience, lead: Text, items: List<Item>, trail: Text }
type Audience = everyone | only(List<Text>) | all_but(List<Text>)

// In each pair of `needs`, the first phrase depends on the second.
pub type Sample { items: List<Item>, needs: List<(Int, Int)> }

// The full text of a phrase that was omitted or reworded, and what was printed in its place.
// None of its wordings is for the channels in `not_for`.
pub data Entry { line: Int, text: Text, became: Text? = none, not_for: List<Text> = [] }

// A reading can't be printed in the channels that it's `barred` from.
pub data Reading {
  text: Text = "",
  score: Int = 0,
  phrases: List<Int> = [],
  left_out: List<Entry> = [],
  barred: List<Text> = [],
}

pub const channel_names: List<Text> = ["a", "b", "text"]

const max_phrases = 8

const words = [
  "a",
  "to",
  "café",
  "bread",
  "at noon",
  "it's",
  "40",
  ".5",
  "$5",
  "[x]",
  `a|{b}\`,
  "Hall",
  "St.",
]

const joints = [
  " ", " ", " ", ", ", ", ", ",", ". ", "  ", "\t", "", "", "", "\n", ",\n", "\n\n", "\n  ", ": ",
  " (", ") ", " \"", "\" ", " '", "' ", " “", "” ", " - ", ".", "'", " \n\t\n", ", \n", "\n, ",
  ",\"", ",\" ", ",” ", ",) ", "! ", ".) ", "!\" ", "?”) ", ")",
]

const starts = ["", "", "", "", ", ", ",", "(", "\""]
const ends = ["", "", "", "", ",", " ,", ".", ")", "\""]
const margins = ["", "", "", " ", " ", "\n"]

type Writer {
  rng: random.Rng,
  optional_in_four: Int,
  has_marks: Bool,
  phrase_count: Int = 0,
  line: Int = 1,
}

pub fn sample(seed: u64, has_marks: Bool = false) -> Sample {
  // Needs can seldom be impossible to meet unless the phrases are required.
  var rng = random.new(seed)
  optional_in_four = if rng.below(4) == 0 { 0 } else { 3 }
  var writer = Writer { rng, optional_in_four, has_marks }
  items = writer.items(8)
  count = writer.phrase_count
  var needs = List<(Int, Int)>()
  for _ in 0..writer.rng.below(count + 1) {
    needs.push((writer.rng.below(count), writer.rng.below(count)))
  }

  Sample { items, needs }
}

// The notice is drawn in the order that it's typed, so its lines can be counted on the way.
fn Writer.one_of(edit self, texts: [Str]) -> Text {
  text = texts[@rng.below(texts.size)]
  @line += text.count("\n")
  text
}

// One of the items is always plain words, as the parser requires.
fn Writer.items(edit self, most: Int) -> List<Item> {
  count = 1 + @rng.below(most)
  plain_at = @rng.below(count)
  var items = List<Item>()
  for at in 0..count {
    if at > 0 { items.push(:text(@one_of(joints))) }
    if at > 0 and @rng.below(10) == 0 {
      items.push(:joined_line)
      @line += 1
    }

    if at == plain_at or @phrase_count == max_phrases or @rng.below(5) == 0 {
      items.push(:text(@one_of(words)))
    } else {
      items.push(:marked(@marked()))
    }
  }

  items
}

fn Writer.marked(edit self) -> Marked {
  number = @phrase_count
  line = @line
  @phrase_count += 1
  var options = List<Alternative>()
  for _ in 0..=@rng.below(3) {
    lead = @one_of(margins)
    var items: List<Item> = [:text(@one_of(starts))]
    items.append(@items(2))
    items.push(:text(@one_of(ends)))
    score = 1 + @rng.below(5)
    options.push(Alternative { score, audience: @audience(), lead, items, trail: @one_of(margins) })
  }

  is_optional = @rng.below(4) < @optional_in_four
  always: List<Text> = if is_optional { @channels() } else { [] }
  Marked { number, line, is_optional, always, options }
}

fn Writer.audience(edit self) -> Audience {
  names = @channels()
  if names.is_empty() {
    :everyone
  } else if @rng.below(2) == 0 {
    :only(names)
  } else {
    :all_but(names)
  }
}

// There are often none, or few notices would have a version for every channel.
fn Writer.channels(edit self) -> List<Text> {
  if not @has_marks or @rng.below(3) > 0 { return [] }
  List.filled_by(1 + @rng.below(2), _ => channel_names[@rng.below(channel_names.size)])
}

pub fn Sample.source(self) -> Text { @source_of(@items) }

fn Sample.source_of(self, items: [Item]) -> Text {
  var source = ""
  for item in items {
    match item {
      :text(text) => for c in text.chars {
        if c is '[' | ']' | '{' | '}' | '|' | '\\' { source.add(`\`) }
        source.push_char(c)
      }
      :joined_line => source.add("\\\n")
      :marked(marked) => {
        source.add(if marked.is_optional { "[" } else { "\{" })
        for index, option in marked.options {
          source.add(
            if index == 0 { "{option.score} {@heading(marked)}" } else { "| {option.score}" }
          )
          source.add(match option.audience {
            :everyone => ""
            :only(names) => mark("only", names)
            :all_but(names) => mark("not", names)
          })

          if index == 0 { source.add(mark("always", marked.always)) }
          source.add(": {option.lead}{@source_of(option.items)}{option.trail}")
        }

        source.add(if marked.is_optional { "]" } else { "}" })
      }
    }
  }

  source
}

fn Sample.heading(self, marked: Marked) -> Text {
  names = @needs.filter(need => need.0 == marked.number).map(need => "#p{need.1}").join(" ")
  if names.is_empty() { "#p{marked.number}" } else { "#p{marked.number} needs {names}" }
}

fn mark(word: Str, names: [Text]) -> Text {
  if names.is_empty() { "" } else { " {word} @{names.join(" @")}" }
}

pub fn Sample.readings(self, channel: Str = "a", is_one_line: Bool = false) -> List<Reading> {
  readings_of(@items)
    .filter(reading => not reading.barred.has(channel))
    .filter(
      reading => @needs.all(
        ((phrase, needed)) => reading.phrases.has(needed) or not reading.phrases.has(phrase)
      )
    )
    .map(reading => Reading {
      text: if is_one_line { joined_lines(mended(reading.text)) } else { mended(reading.text) },
      score: reading.score,
      phrases: reading.phrases,
      left_out: reading.left_out.map(entry => Entry {
        ..entry,
        not_for: entry.not_for.filter(name => name == channel),
      }),
    })
}

// No version starts or ends with white space, so each of its lines can be trimmed at both ends.
fn joined_lines(version: Str) -> Text {
  lines = version.lines().map(line => line.trim()).filter(line => not line.is_empty())
  var joined = ""
  for line in lines {
    if not joined.is_empty() {
      joined.add(if joined.ends_with(",") { " " } else { " | " })
    }

    joined.add(line)
  }

  joined
}

// Returns the readings that tie for best within the limit, or for shortest if none is within it.
pub fn best_of(readings: [Reading], limit: Int) -> List<Reading> {
  best = readings.map(reading => rank(reading, limit)).min()
  readings.filter(reading => rank(reading, limit) == best)
}

fn rank(reading: Reading, limit: Int) -> (Int, Int) {
  length = reading.text.char_count()
  (if length <= limit { -reading.score } else { 1 }, length)
}

// These texts are unmended, and have the stand-ins that model_mending.tests lists.
fn readings_of(items: [Item]) -> List<Reading> {
  [first, ..] = items else return [Reading {}]
  tails = readings_of(items[1..])
  heads: List<Reading> = match first {
    :text(text) => [Reading { text }]
    :joined_line => [Reading {}]
    :marked(marked) => readings_of_phrase(marked)
  }

  heads.flat_map(head => tails.map(tail => Reading {
    text: head.text + tail.text,
    score: head.score + tail.score,
    phrases: head.phrases + tail.phrases,
    left_out: head.left_out + tail.left_out,
    barred: head.barred + tail.barred,
  }))
}

fn readings_of_phrase(marked: Marked) -> List<Reading> {
  opening = in_full(marked.options[0])
  closing = in_full(marked.options[marked.options.size - 1])
  full = opening.trim_chars(margin_stand_ins)
  entry = Entry { line: marked.line, text: mended(full) }

  var readings = List<Reading>()
  for index, option in marked.options {
    for inner in readings_of(option.items) {
      text = if index == 0 {
        inner.text.trim_chars(margin_stand_ins)
      } else {
        as_margin(option.lead) + inner.text.trim_end_chars(margin_stand_ins)
      }

      reworded: List<Entry> = if index == 0 {
        []
      } else {
        [Entry { ..entry, became: mended(text) }]
      }

      readings.push(Reading {
        text: "/{text}/",
        score: option.score + inner.score,
        phrases: [marked.number] + inner.phrases,
        left_out: reworded + inner.left_out,
        barred: outsiders(option.audience) + inner.barred,
      })
    }
  }

  if marked.is_optional {
    not_for = channel_names.filter(
      name => marked.options.all(option => outsiders(option.audience).has(name))
    )
    readings.push(Reading {
      text: "{sentence_stand_in(full)}{omission_of(full)}",
      left_out: [Entry { ..entry, not_for }],
      barred: marked.always,
    })
  }

  lead = opening[..opening.size - opening.trim_start_chars(margin_stand_ins).size]
  trail = closing[closing.trim_end_chars(margin_stand_ins).size..]
  start = if marked.is_optional { "" } else { start_stand_in(opening) }
  readings.map(reading => Reading { ..reading, text: "{start}{lead}{reading.text}{trail}" })
}

fn outsiders(audience: Audience) -> List<Text> {
  match audience {
    :everyone => []
    :only(names) => channel_names.filter(name => not names.has(name))
    :all_but(names) => names
  }
}

fn start_stand_in(opening: Str) -> Str {
  match without_edges(opening).char_list().first() {
    some('0'..='9') => "%"
    first if is_letter_or_digit(first) => "@"
    else => ""
  }
}

// Returns a wording with its margins, and with the first wording of each phrase in it.
fn in_full(option: Alternative) -> Text {
  "{as_margin(option.lead)}{readings_of(option.items)[0].text}{as_margin(option.trail)}"
}

fn omission_of(full: Str) -> Str {
  typed = without_edges(full).char_list()
  space_at = typed.find_where(c => c is ' ' | '\t' | '\n' | '~' | '^') else return "_"
  is_enclosed = not is_letter_or_digit(typed.first()) and not is_letter_or_digit(typed.last())
  if is_enclosed or not typed[..space_at].any(c => is_letter_or_digit(c)) { "=" } else { "+" }
}

fn sentence_stand_in(full: Str) -> Str {
  first = full.char_list().first_where(c => is_letter_or_digit(c))
  if without_edges(full).starts_with(",") or first is some('a'..='z' | 'é') { "&" } else { "" }
}
