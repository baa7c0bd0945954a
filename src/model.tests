// A slow, plain model that writes out every version of a small, random notice. It calls none of the
// program's code.
import random

type Item = text(Text) | marked(Marked)
type Marked { number: Int, is_optional: Bool, options: List<Alternative> }

// `lead` and `trail` are the spaces at the ends of a wording, apart from the one after its colon.
type Alternative { score: Int, lead: Text, items: List<Item>, trail: Text }

// In each pair of `needs`, the first phrase depends on the second.
pub type Sample { items: List<Item>, needs: List<(Int, Int)> }

// `left_out` has the full text of each phrase that was omitted or reworded.
pub data Reading {
  text: Text = "",
  score: Int = 0,
  phrases: List<Int> = [],
  left_out: List<Text> = [],
}

const max_phrases = 8
const words = ["a", "to", "café", "bread", "at noon"]
const joints = [" ", " ", ", ", ",", ". ", "  ", "", ""]
const margins = ["", "", " "]

type Writer { rng: random.Rng, phrase_count: Int = 0 }

pub fn sample(seed: u64) -> Sample {
  var writer = Writer { rng: random.new(seed) }
  items = writer.items(8)
  count = writer.phrase_count
  var needs = List<(Int, Int)>()
  for _ in 0..writer.rng.below(count + 1) {
    needs.push((writer.rng.below(count), writer.rng.below(count)))
  }

  Sample { items, needs }
}

// One of the items is always plain words, as the marks require.
fn Writer.items(edit self, most: Int) -> List<Item> {
  count = 1 + @rng.below(most)
  plain_at = @rng.below(count)
  var items = List<Item>()
  for at in 0..count {
    if at > 0 { items.push(:text(joints[@rng.below(joints.size)])) }
    if at == plain_at or @phrase_count == max_phrases or @rng.below(5) == 0 {
      items.push(:text(words[@rng.below(words.size)]))
    } else {
      items.push(:marked(@marked()))
    }
  }

  items
}

fn Writer.marked(edit self) -> Marked {
  number = @phrase_count
  @phrase_count += 1
  var options = List<Alternative>()
  for _ in 0..=@rng.below(3) {
    options.push(Alternative {
      score: 1 + @rng.below(5),
      lead: margins[@rng.below(margins.size)],
      items: @items(2),
      trail: margins[@rng.below(margins.size)],
    })
  }

  Marked { number, is_optional: @rng.below(4) > 0, options }
}

pub fn Sample.source(self) -> Text { @source_of(@items) }

fn Sample.source_of(self, items: [Item]) -> Text {
  var source = ""
  for item in items {
    match item {
      :text(text) => source.add(text)
      :marked(marked) => {
        source.add(if marked.is_optional { "[" } else { "\{" })
        for index, option in marked.options {
          source.add(
            if index == 0 { "{option.score} {@heading(marked)}" } else { "| {option.score}" }
          )
          source.add(": {option.lead}{@source_of(option.items)}{option.trail}")
        }

        source.add(if marked.is_optional { "]" } else { "}" })
      }
    }
  }

  source
}

fn Sample.heading(self, marked: Marked) -> Text {
  names = @needs.filter(need => need.0 == marked.number).map(need => "#p{need.1}").join(" ")
  if names.is_empty() { "#p{marked.number}" } else { "#p{marked.number} needs {names}" }
}

pub fn Sample.readings(self) -> List<Reading> {
  readings_of(@items)
    .filter(
      reading => @needs.all(
        ((phrase, needed)) => reading.phrases.has(needed) or not reading.phrases.has(phrase)
      )
    )
    .map(reading => Reading { ..reading, text: mended(reading.text) })
}

// In these texts, a _ stands for each omission, and a ~ for a space that came out of a bracket.
fn readings_of(items: [Item]) -> List<Reading> {
  [first, ..] = items else return [Reading {}]
  tails = readings_of(items[1..])
  heads: List<Reading> = match first {
    :text(text) => [Reading { text }]
    :marked(marked) => readings_of_phrase(marked)
  }

  heads.flat_map(head => tails.map(tail => Reading {
    text: head.text + tail.text,
    score: head.score + tail.score,
    phrases: head.phrases + tail.phrases,
    left_out: head.left_out + tail.left_out,
  }))
}

fn readings_of_phrase(marked: Marked) -> List<Reading> {
  full = mended(readings_of(marked.options[0].items)[0].text)
  var readings = List<Reading>()
  for index, option in marked.options {
    for inner in readings_of(option.items) {
      left_out = if index == 0 { inner.left_out } else { [full] + inner.left_out }
      readings.push(Reading {
        text: inner.text.trim_chars("~"),
        score: option.score + inner.score,
        phrases: [marked.number] + inner.phrases,
        left_out,
      })
    }
  }

  if marked.is_optional { readings.push(Reading { text: "_", left_out: [full] }) }

  first = marked.options[0]
  last = marked.options[marked.options.size - 1]
  has_lead = first.lead == " " or readings_of(first.items)[0].text.starts_with("~")
  has_trail = last.trail == " " or readings_of(last.items)[0].text.ends_with("~")
  for edit reading in readings {
    if has_lead { reading.text = "~{reading.text}" }
    if has_trail { reading.text.add("~") }
  }

  readings
}

fn without_padding(text: Str) -> Text {
  var kept: Text = text.trim_chars("~")
  while kept.contains("~~") { kept = kept.replace("~~", "~") }
  kept.replace(" ~", " ").replace("~ ", " ").replace("~,", ",").replace("~.", ".").replace("~", " ")
}

fn mended(text: Str) -> Text {
  var printed = "", run = ""
  for c in without_padding(text).chars {
    if c is ' ' | ',' | '_' {
      run.push_char(c)
      continue
    }

    printed.add(if run.has('_') { mended_run(printed, run, c) } else { run })
    printed.push_char(c)
    run.clear()
  }

  if run.has('_') { printed } else { printed + run }
}

fn mended_run(before: Str, run: Str, next: Char) -> Text {
  if before.is_empty() or (run.ends_with("_") and next == '.') { return "" }
  has_comma = if before.ends_with(".") { run.cut('_').0.has(',') } else { run.has(',') }
  if has_comma {
    return if run.has(' ') { ", " } else { "," }
  }

  if run.replace("_", "").is_empty() { "" } else { " " }
}
