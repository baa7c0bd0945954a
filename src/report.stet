// What's printed for each channel.
import ./fitting { Outcome }
import ./notice
import ./version { Cut }

// Each version is printed unchanged, under a heading that's true of the text as it's printed.
// The list under it has a line for each cut.
// - Putting a cut's text on one line is only tested.
pub spec fn is_report(printed: [u8], outcomes: [Outcome]) -> Bool {
  printed == outcomes.map(outcome => true_section(outcome)).join("\n")
}

spec fn true_section(outcome: Outcome) -> [u8] {
  heading = "== " + outcome.channel.name + ": " + true_verdict(outcome) + " =="
  heading
    + "\n"
    + outcome.version.text
    + "\n"
    + true_list(outcome.version.cuts, outcome.channel.name)
}

spec fn true_verdict(outcome: Outcome) -> [u8] {
  length = outcome.version.text.char_count()
  limit = outcome.channel.limit
  if length <= limit {
    return "{length} of {limit} characters, score {outcome.version.score}"
  }

  noun = if length - limit == 1 { " character" } else { " characters" }
  over = decimal_with_commas(length - limit) + noun
  "TOO LONG. The shortest version is " + over + " over the limit of {limit}"
}

spec fn true_list(cuts: [Cut], channel: Str) -> [u8] {
  if cuts.is_empty() {
    "-- nothing left out --\n"
  } else {
    "-- left out --\n" + cuts.flat_map(cut => true_line(cut, channel))
  }
}

spec fn true_line(cut: Cut, channel: Str) -> [u8] {
  start = "  line " + signed_decimal(cut.line) + ": " + (known_quoted(cut.text) else "")
  end = if cut.is_for_channel { "\n" } else { " (not for " + channel + ")\n" }
  if cut.replacement is some(printed) {
    start + " became " + (known_quoted(printed) else "") + end
  } else {
    start + end
  }
}

// To a proof, this is none for a call that doesn't return.
fn known_quoted(phrase: Str) -> Text? { quoted(phrase) }

pub fn text(outcomes: [Outcome]) -> Text {
  claim is_report(result.bytes, outcomes)

  outcomes.map(section).join("\n")
}

fn section(outcome: Outcome) -> Text {
  claim result.bytes == true_section(outcome)

  heading = "== {outcome.channel.name}: {verdict(outcome)} =="
  "{heading}\n{outcome.version.text}\n{cut_list(outcome.version.cuts, outcome.channel.name)}"
}

fn verdict(outcome: Outcome) -> Text {
  claim result.bytes == true_verdict(outcome)

  limit = outcome.channel.limit
  if outcome.excess() is some(excess) {
    over = excess.with_noun("character", "characters")
    return "TOO LONG. The shortest version is {over} over the limit of {limit}"
  }

  "{outcome.version.length()} of {limit} characters, score {outcome.version.score}"
}

fn cut_list(cuts: [Cut], channel: Str) -> Text {
  claim result.bytes == true_list(cuts, channel)

  if cuts.is_empty() { return "-- nothing left out --\n" }

  var lines = "-- left out --\n"
  for cut in cuts {
    lines.add("  line {cut.line}: {quoted(cut.text)}")
    if cut.replacement is some(replacement) { lines.add(" became {quoted(replacement)}") }
    if not cut.is_for_channel { lines.add(" (not for {channel})") }
    lines.add("\n")
  }

  lines
}

// Puts a phrase on one line, without the commas that joined it to its sentence.
fn quoted(phrase: Str) -> Text {
  words = phrase.trim_chars(notice.separators).words().list().join(" ")
  "\"{words}\""
}
