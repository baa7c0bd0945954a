// What's printed for each channel.
import ./fitting { Outcome }

pub fn text(outcomes: [Outcome]) -> Text { outcomes.map(section).join("\n") }

fn section(outcome: Outcome) -> Text {
  "== {outcome.channel.name}: {verdict(outcome)} ==\n{outcome.version.text}\n"
}

fn verdict(outcome: Outcome) -> Text {
  limit = outcome.channel.limit
  if outcome.excess() is some(excess) {
    over = excess.with_noun("character", "characters")
    return "TOO LONG. The shortest version is {over} over the limit of {limit}"
  }

  "{outcome.version.length()} of {limit} characters, score {outcome.version.score}"
}
