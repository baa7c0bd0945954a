import ./helpers { outcome_at, text_at }
import ./markup

test "two small phrases beat one that scores more than either" {
  source = "Go [5: aaaaaaa] [3: bbb] [3: ccc]"
  expect text_at(source, 18) == "Go aaaaaaa bbb ccc"
  expect text_at(source, 10) == "Go bbb ccc"
  expect text_at(source, 5) == "Go"
}

test "the length that counts is the mended one" {
  source = "Get bread, [1: eggs], [2: milk]."
  expect text_at(source, 22) == "Get bread, eggs, milk."
  expect text_at(source, 21) == "Get bread, milk."
  expect text_at(source, 16) == "Get bread, milk."
  expect text_at(source, 15) == "Get bread."
}

test "a nested phrase appears and scores only with its wording" {
  source = `{2: Saturday [9: morning] | 3: Sat}`
  expect outcome_at(source, 16).version.score == 11
  expect text_at(source, 15) == "Sat"
}

test "a tie in score goes to the shorter version" {
  expect text_at(`{2: Saturday | 2: Sat}`, 100) == "Sat"
  expect text_at("Go [1: aaa] [1: bb]", 6) == "Go bb"
}

// The search keeps drafts that end alike together, so the third wording can get ahead of the
// second.
test "a tie in score and length goes the way that it always has" {
  expect text_at(`{1: aa! | 2: b. | 2: c?}`, 9) == "c?"
  expect text_at(`{1: aa! | 2: b. | 2: c;}`, 9) == "b."
}

test "when nothing fits, the excess is that of the shortest version" {
  outcome = outcome_at(`Come {2: Saturday | 1: Sat} [9: please].`, 5)
  expect outcome.version.text == "Come Sat." and outcome.excess() == 4
}

expect text_at("[1: Hello]", 4) == ""

// With these, a notice has every kind of phrase and of punctuation, and often a mistake.
table Token | text: Str {
  word      | "é5"
  space     | " "
  comma     | ", "
  new_line  | "\n"
  period    | "."
  bracket   | "("
  quote     | "\""
  optional  | "[2: ab]"
  leading   | "[1: , c,]"
  choice    | "\{3: long\n[1: er] | 1: (}"
  spaced    | "[3:  e\n]"
  named     | "[1 #n: n]"
  dependent | "[4 needs #n: d]"
  open      | "[1: x"
  close     | "]"
  backslash | "\\"
}

test "any notice is refused or fitted, and more room never scores less" (tokens: List<Token>) {
  marked = markup.parse(tokens.map(token => token.text).join("")) catch _ { return }
  outcomes = fit(marked, List.filled_by(40, at => Channel { name: "{at}", limit: at + 1 }))
  expect outcomes.map(outcome => outcome.version.score).is_sorted()
}
