// What's printed for each channel.
import ./fitting { Outcome }
import ./notice
import ./version { Cut }

pub fn text(outcomes: [Outcome]) -> Text { outcomes.map(section).join("\n") }

fn section(outcome: Outcome) -> Text {
  heading = "== {outcome.channel.name}: {verdict(outcome)} =="
  "{heading}\n{outcome.version.text}\n{cut_list(outcome.version.cuts)}"
}

fn verdict(outcome: Outcome) -> Text {
  limit = outcome.channel.limit
  if outcome.excess() is some(excess) {
    over = excess.with_noun("character", "characters")
    return "TOO LONG. The shortest version is {over} over the limit of {limit}"
  }

  "{outcome.version.length()} of {limit} characters, score {outcome.version.score}"
}

fn cut_list(cuts: [Cut]) -> Text {
  if cuts.is_empty() { return "-- nothing left out --\n" }

  var lines = "-- left out --\n"
  for cut in cuts {
    lines.add("  line {cut.line}: {quoted(cut.text)}")
    if cut.replacement is some(replacement) { lines.add(" became {quoted(replacement)}") }
    lines.add("\n")
  }

  lines
}

// Puts a phrase on one line, without the commas that joined it to its sentence.
fn quoted(phrase: Str) -> Text {
  words = phrase.trim_chars(notice.separators).words().list().join(" ")
  "\"{words}\""
}
