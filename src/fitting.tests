import ./markup

fn outcome_at(source: Str, limit: channel.Limit) -> Outcome {
  fit(markup.parse(source), [Channel { name: "test", limit }])[0]
}

fn text_at(source: Str, limit: channel.Limit) -> Text { outcome_at(source, limit).version.text }

test "two small phrases beat one that scores more than either" {
  source = "Go [5: aaaaaaa] [3: bbb] [3: ccc]"
  expect text_at(source, 18) == "Go aaaaaaa bbb ccc"
  expect text_at(source, 10) == "Go bbb ccc"
  expect text_at(source, 5) == "Go"
}

test "the length that counts is the mended one" {
  source = "Get bread, [1: eggs], [2: milk]."
  expect text_at(source, 22) == "Get bread, eggs, milk."
  expect text_at(source, 21) == "Get bread, milk."
  expect text_at(source, 16) == "Get bread, milk."
  expect text_at(source, 15) == "Get bread."
}

test "a nested phrase appears and scores only with its wording" {
  source = `{2: Saturday [9: morning] | 3: Sat}`
  expect outcome_at(source, 16).version.score == 11
  expect text_at(source, 15) == "Sat"
}

test "a tie in score goes to the shorter version" {
  expect text_at(`{2: Saturday | 2: Sat}`, 100) == "Sat"
  expect text_at("Go [1: aaa] [1: bb]", 6) == "Go bb"
}

test "when nothing fits, the excess is that of the shortest version" {
  outcome = outcome_at(`Come {2: Saturday | 1: Sat} [9: please].`, 5)
  expect outcome.version.text == "Come Sat." and outcome.excess() == 4
}

expect text_at("[1: Hello]", 4) == ""
