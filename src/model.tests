// A slow, plain model that writes out every version of a small, random notice. It calls none of the
// program's code.
import random
import ./model_mending { as_margin, is_letter_or_digit, margin_marks, mended, without_edges }

type Item = text(Text) | joined_line | marked(Marked)
type Marked { number: Int, line: Int, is_optional: Bool, options: List<Alternative> }

// `lead` and `trail` are the white space at a wording's ends, apart from the space after its colon.
type Alternative { score: Int, lead: Text, items: List<Item>, trail: Text }

// In each pair of `needs`, the first phrase depends on the second.
pub type Sample { items: List<Item>, needs: List<(Int, Int)> }

// The full text of a phrase that was omitted or reworded, and what was printed in its place.
pub data Entry { line: Int, text: Text, became: Text? = none }

pub data Reading {
  text: Text = "",
  score: Int = 0,
  phrases: List<Int> = [],
  left_out: List<Entry> = [],
}

const max_phrases = 8

const words = [
  "a",
  "to",
  "café",
  "bread",
  "at noon",
  "it's",
  "40",
  ".5",
  "$5",
  "[x]",
  `a|{b}\`,
  "Hall",
  "St.",
]

const joints = [
  " ", " ", " ", ", ", ", ", ",", ". ", "  ", "\t", "", "", "", "\n", ",\n", "\n\n", "\n  ", ": ",
  " (", ") ", " \"", "\" ", " '", "' ", " “", "” ", " - ", ".", "'",
]

const starts = ["", "", "", "", ", ", ",", "(", "\""]
const ends = ["", "", "", "", ",", " ,", ".", ")", "\""]
const margins = ["", "", "", " ", " ", "\n"]

type Writer { rng: random.Rng, optional_in_four: Int, phrase_count: Int = 0, line: Int = 1 }

pub fn sample(seed: u64) -> Sample {
  // Needs can seldom be impossible to meet unless the phrases are required.
  var rng = random.new(seed)
  optional_in_four = if rng.below(4) == 0 { 0 } else { 3 }
  var writer = Writer { rng, optional_in_four }
  items = writer.items(8)
  count = writer.phrase_count
  var needs = List<(Int, Int)>()
  for _ in 0..writer.rng.below(count + 1) {
    needs.push((writer.rng.below(count), writer.rng.below(count)))
  }

  Sample { items, needs }
}

// The notice is drawn in the order that it's typed, so its lines can be counted on the way.
fn Writer.one_of(edit self, texts: [Str]) -> Text {
  text = texts[@rng.below(texts.size)]
  @line += text.count("\n")
  text
}

// One of the items is always plain words, as the marks require.
fn Writer.items(edit self, most: Int) -> List<Item> {
  count = 1 + @rng.below(most)
  plain_at = @rng.below(count)
  var items = List<Item>()
  for at in 0..count {
    if at > 0 { items.push(:text(@one_of(joints))) }
    if at > 0 and @rng.below(10) == 0 {
      items.push(:joined_line)
      @line += 1
    }

    if at == plain_at or @phrase_count == max_phrases or @rng.below(5) == 0 {
      items.push(:text(@one_of(words)))
    } else {
      items.push(:marked(@marked()))
    }
  }

  items
}

fn Writer.marked(edit self) -> Marked {
  number = @phrase_count
  line = @line
  @phrase_count += 1
  var options = List<Alternative>()
  for _ in 0..=@rng.below(3) {
    lead = @one_of(margins)
    var items: List<Item> = [:text(@one_of(starts))]
    items.append(@items(2))
    items.push(:text(@one_of(ends)))
    options.push(Alternative { score: 1 + @rng.below(5), lead, items, trail: @one_of(margins) })
  }

  Marked { number, line, is_optional: @rng.below(4) < @optional_in_four, options }
}

pub fn Sample.source(self) -> Text { @source_of(@items) }

fn Sample.source_of(self, items: [Item]) -> Text {
  var source = ""
  for item in items {
    match item {
      :text(text) => for c in text.chars {
        if c is '[' | ']' | '{' | '}' | '|' | '\\' { source.add(`\`) }
        source.push_char(c)
      }
      :joined_line => source.add("\\\n")
      :marked(marked) => {
        source.add(if marked.is_optional { "[" } else { "\{" })
        for index, option in marked.options {
          source.add(
            if index == 0 { "{option.score} {@heading(marked)}" } else { "| {option.score}" }
          )
          source.add(": {option.lead}{@source_of(option.items)}{option.trail}")
        }

        source.add(if marked.is_optional { "]" } else { "}" })
      }
    }
  }

  source
}

fn Sample.heading(self, marked: Marked) -> Text {
  names = @needs.filter(need => need.0 == marked.number).map(need => "#p{need.1}").join(" ")
  if names.is_empty() { "#p{marked.number}" } else { "#p{marked.number} needs {names}" }
}

pub fn Sample.readings(self) -> List<Reading> {
  readings_of(@items)
    .filter(
      reading => @needs.all(
        ((phrase, needed)) => reading.phrases.has(needed) or not reading.phrases.has(phrase)
      )
    )
    .map(reading => Reading { ..reading, text: mended(reading.text) })
}

// Returns the readings that tie for best within the limit, or for shortest if none is within it.
pub fn best_of(readings: [Reading], limit: Int) -> List<Reading> {
  best = readings.map(reading => rank(reading, limit)).min()
  readings.filter(reading => rank(reading, limit) == best)
}

fn rank(reading: Reading, limit: Int) -> (Int, Int) {
  length = reading.text.char_count()
  (if length <= limit { -reading.score } else { 1 }, length)
}

// These texts are unmended, and have the stand-ins that model_mending.tests lists.
fn readings_of(items: [Item]) -> List<Reading> {
  [first, ..] = items else return [Reading {}]
  tails = readings_of(items[1..])
  heads: List<Reading> = match first {
    :text(text) => [Reading { text }]
    :joined_line => [Reading {}]
    :marked(marked) => readings_of_phrase(marked)
  }

  heads.flat_map(head => tails.map(tail => Reading {
    text: head.text + tail.text,
    score: head.score + tail.score,
    phrases: head.phrases + tail.phrases,
    left_out: head.left_out + tail.left_out,
  }))
}

fn readings_of_phrase(marked: Marked) -> List<Reading> {
  opening = in_full(marked.options[0])
  closing = in_full(marked.options[marked.options.size - 1])
  full = opening.trim_chars(margin_marks)
  entry = Entry { line: marked.line, text: mended(full) }

  var readings = List<Reading>()
  for index, option in marked.options {
    for inner in readings_of(option.items) {
      text = inner.text.trim_chars(margin_marks)
      reworded: List<Entry> = if index == 0 {
        []
      } else {
        [Entry { ..entry, became: mended(text) }]
      }

      readings.push(Reading {
        text: "/{text}/",
        score: option.score + inner.score,
        phrases: [marked.number] + inner.phrases,
        left_out: reworded + inner.left_out,
      })
    }
  }

  if marked.is_optional {
    readings.push(Reading { text: "{sentence_mark(full)}{omission_of(full)}", left_out: [entry] })
  }

  lead = opening[..opening.size - opening.trim_start_chars(margin_marks).size]
  trail = closing[closing.trim_end_chars(margin_marks).size..]
  start = if marked.is_optional { "" } else { start_mark(opening) }
  readings.map(reading => Reading { ..reading, text: "{start}{lead}{reading.text}{trail}" })
}

fn start_mark(opening: Str) -> Str {
  match without_edges(opening).char_list().first() {
    some('0'..='9') => "%"
    first if is_letter_or_digit(first) => "@"
    else => ""
  }
}

// Returns a wording with its margins, and with the first wording of each phrase in it.
fn in_full(option: Alternative) -> Text {
  "{as_margin(option.lead)}{readings_of(option.items)[0].text}{as_margin(option.trail)}"
}

fn omission_of(full: Str) -> Str {
  typed = without_edges(full).char_list()
  space_at = typed.find_where(c => c is ' ' | '\t' | '\n' | '~' | '^') else return "_"
  is_enclosed = not is_letter_or_digit(typed.first()) and not is_letter_or_digit(typed.last())
  if is_enclosed or not typed[..space_at].any(c => is_letter_or_digit(c)) { "=" } else { "+" }
}

fn sentence_mark(full: Str) -> Str {
  first = full.char_list().first_where(c => is_letter_or_digit(c))
  if without_edges(full).starts_with(",") or first is some('a'..='z' | 'é') { "&" } else { "" }
}
