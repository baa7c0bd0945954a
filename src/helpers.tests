// What the tests of several modules share. To run the whole command, use `with_tool` from
// main.tests.
import ./channel { Channel, Limit }
import ./fitting { Outcome }
import ./layout { Layout }
import ./markup
import ./version { Selection }

pub fn outcomes_for(source: Str, channels: [Channel]) -> List<Outcome> {
  fitting.fit(markup.parse(source, channels), channels)
}

// The channel is one that no mark names.
pub fn outcome_at(source: Str, limit: Limit, layout: Layout = :as_typed) -> Outcome {
  outcomes_for(source, [Channel { name: "test", limit, layout }])[0]
}

pub fn text_at(source: Str, limit: Limit, layout: Layout = :as_typed) -> Text {
  outcome_at(source, limit, layout).version.text
}

pub fn texts_in(source: Str, names: [Str], limit: Limit = 99) -> List<Text> {
  outcomes_for(source, names.map(name => Channel { name, limit })).map(each => each.version.text)
}

// Returns what's printed with every phrase left out, even a required one.
pub fn without_phrases(source: Str) -> Text {
  version.render(markup.parse(source), "text", Selection()).text
}

pub const brackets: List<(Text, Text)> = [("(", ")"), ("[", "]"), ("\{", "}")]

pub const quotes: List<(Text, Text)> = [
  ("\"", "\""),
  ("'", "'"),
  ("“", "”"),
  ("‘", "’"),
  ("«", "»"),
]

// Each of these ends with a quote that would open an English or Spanish quotation.
pub const german_quotes: List<(Text, Text)> = [("„", "“"), ("‚", "‘"), ("»", "«")]
