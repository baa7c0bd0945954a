import ./markup
import ./model

fn outcome_at(source: Str, limit: channel.Limit) -> Outcome {
  fit(markup.parse(source), [Channel { name: "test", limit }])[0]
}

fn text_at(source: Str, limit: channel.Limit) -> Text { outcome_at(source, limit).version.text }

test "two small phrases beat one that scores more than either" {
  source = "Go [5: aaaaaaa] [3: bbb] [3: ccc]"
  expect text_at(source, 18) == "Go aaaaaaa bbb ccc"
  expect text_at(source, 10) == "Go bbb ccc"
  expect text_at(source, 5) == "Go"
}

test "the length that counts is the mended one" {
  source = "Get bread, [1: eggs], [2: milk]."
  expect text_at(source, 22) == "Get bread, eggs, milk."
  expect text_at(source, 21) == "Get bread, milk."
  expect text_at(source, 16) == "Get bread, milk."
  expect text_at(source, 15) == "Get bread."
}

test "a nested phrase appears and scores only with its wording" {
  source = `{2: Saturday [9: morning] | 3: Sat}`
  expect outcome_at(source, 16).version.score == 11
  expect text_at(source, 15) == "Sat"
}

test "a tie in score goes to the shorter version" {
  expect text_at(`{2: Saturday | 2: Sat}`, 100) == "Sat"
  expect text_at("Go [1: aaa] [1: bb]", 6) == "Go bb"
}

test "when nothing fits, the excess is that of the shortest version" {
  outcome = outcome_at(`Come {2: Saturday | 1: Sat} [9: please].`, 5)
  expect outcome.version.text == "Come Sat." and outcome.excess() == 4
}

expect text_at("[1: Hello]", 4) == ""

fn expect_best(outcome: Outcome, readings: [model.Reading]) {
  limit = outcome.channel.limit
  chosen = outcome.version
  expect readings.has(model.Reading {
    text: chosen.text,
    score: chosen.score,
    left_out: chosen.cuts.map(cut => cut.text),
  })

  fitting = readings.filter(reading => reading.text.char_count() <= limit)
  if fitting.min_by(reading => (-reading.score, reading.text.char_count())) is some(best) {
    expect outcome.excess() is none
    expect chosen.score == best.score and chosen.length() == best.text.char_count()
  } else {
    expect outcome.excess() == readings.map(reading => reading.text.char_count() - limit).min()
  }
}

test "each limit gets the best of all the versions that the model writes out" (seed: u64) {
  sample = model.sample(seed)
  marked = markup.parse(sample.source())
  readings = sample.readings()

  // The largest limit bounds the search, so it's sometimes below the notice's length.
  channels = List.filled_by(1 + Int(seed % 90), at => Channel { name: "{at}", limit: at + 1 })
  for outcome in fit(marked, channels) { expect_best(outcome, readings) }
}
