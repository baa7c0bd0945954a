import ./helpers { outcome_at, text_at, texts_in }
import ./markup

test "two small phrases beat one that scores more than either" {
  source = "Go [5: aaaaaaa] [3: bbb] [3: ccc]"
  expect text_at(source, 18) == "Go aaaaaaa bbb ccc"
  expect text_at(source, 10) == "Go bbb ccc"
  expect text_at(source, 5) == "Go"
}

test "the length that counts is the mended one" {
  source = "Get bread, [1: eggs], [2: milk]."
  expect text_at(source, 22) == "Get bread, eggs, milk."
  expect text_at(source, 21) == "Get bread, milk."
  expect text_at(source, 16) == "Get bread, milk."
  expect text_at(source, 15) == "Get bread."
}

test "a nested phrase appears and scores only with its wording" {
  source = `{2: Saturday [9: morning] | 3: Sat}`
  expect outcome_at(source, 16).version.score == 11
  expect text_at(source, 15) == "Sat"
}

test "a tie in score goes to the shorter version" {
  expect text_at(`{2: Saturday | 2: Sat}`, 100) == "Sat"
  expect text_at("Go [1: aaa] [1: bb]", 6) == "Go bb"
}

// The search keeps drafts that end alike together, so the third wording can get ahead of the
// second.
test "a tie in score and length goes the way that it always has" {
  expect text_at(`{1: aa! | 2: b. | 2: c?}`, 9) == "c?"
  expect text_at(`{1: aa! | 2: b. | 2: c;}`, 9) == "b."
}

test "when nothing fits, the excess is that of the shortest version" {
  outcome = outcome_at(`Come {2: Saturday | 1: Sat} [9: please].`, 5)
  expect outcome.version.text == "Come Sat." and outcome.excess() == 4
}

test "a space inside a bracket stays before an opening quote" {
  source = `Get [1: our ]"{2: Harvest Share | 1: Harvest}" box`
  expect text_at(source, 99) == `Get our "Harvest Share" box`
  expect text_at(source, 17) == `Get "Harvest" box`
  expect text_at(`Ask[1:  for ]"$5 off"`, 12) == `Ask "$5 off"`
}

test "a space stays after a closing quote that looks like an opening one" {
  expect text_at("„Tafel“[1:  morgen] um 10", 99) == "„Tafel“ morgen um 10"
  expect text_at(`Say "[9: hello there]"[1:  right] now`, 16) == `Say "" right now`
}

test "no space is left inside a quotation that opens after a dash" {
  expect text_at(`Hall—"[1: fresh] food"`, 12) == `Hall—"food"`
  expect text_at(`Hall—"Free [1: food ]"`, 99) == `Hall—"Free food"`
}

test "leaving out an aside doesn't join the words on either side of it" {
  aside = each("[1: , rear door,]", "[1: (rear door)]", "[1: , \{1: rear },]")
  expect text_at("Room 4{aside}10am", 11) == "Room 4 10am"
  expect outcome_at("Room 4{aside}10am", 10).excess() == 1
}

test "leaving out a phrase with a space in it doesn't change the room's number" {
  phrase = each("[1: , rear door]", "[1: B, rear door,]", "[1: B or 5]")
  expect text_at("Room 4{phrase}10am", 11) == "Room 4 10am"
}

test "an aside keeps words apart after a period, and before a number's sign" {
  expect text_at("10 a.m.[1: , rear door,]Room 4", 14) == "10 a.m. Room 4"
  expect text_at("Room 4[1: , rear door,].5 mi", 12) == "Room 4 .5 mi"
  expect text_at("Room 4[1: , rear door,]$5", 9) == "Room 4 $5"
}

test "an aside keeps a number apart from one that's split across a required phrase" {
  expect text_at(`Room 4[1: , rear door,].{2: 50 | 1: 5} mi`, 12) == "Room 4 .5 mi"
}

test "a period still closes before an optional phrase, and at the end of a wording" {
  expect text_at(each("Walk [1: about ].[2: 5]", `Walk [1: about ]{1: .}5`), 99) == "Walk about.5"
}

test "a quote that's typed against a required word leaves the quotation open" {
  expect text_at(`Open 'til 5. Say '{1: food }'.`, 99) == "Open 'til 5. Say 'food'."
}

test "leaving out part of a word, or a phrase with no space, adds no space" {
  expect text_at("9[1: :00 to 9:30]am", 5) == "9am"
  expect text_at("10[1: :00 a.m.]–2", 5) == "10–2"
  expect text_at("book[1: (let)]s", 6) == "books"
}

test "a capital after a period starts a sentence, unless a comma comes first" {
  expect text_at("40 Elm St. [1: Suite 4], Springfield", 23) == "40 Elm St. Springfield"
  expect text_at("40 Elm St.[1: , Suite 4], Springfield", 23) == "40 Elm St., Springfield"
}

test "a comma that mending would leave behind can go inside the brackets" {
  expect text_at("We have [1: eggs], milk and tea", 21) == "We have, milk and tea"
  expect text_at("We have [1: eggs,] milk and tea", 21) == "We have milk and tea"
  expect text_at("面包，[1: 鸡蛋]，牛奶", 6) == "面包，，牛奶"
  expect text_at("面包，[1: 鸡蛋，]牛奶", 6) == "面包，牛奶"
}

expect text_at("[1: Hello]", 4) == ""

// With these, a notice has every kind of phrase and of punctuation, and often a mistake.
table Token | text: Str {
  word      | "é5"
  space     | " "
  comma     | ", "
  new_line  | "\n"
  period    | "."
  bracket   | "("
  quote     | "\""
  optional  | "[2: ab]"
  leading   | "[1: , c,]"
  choice    | "\{3: long\n[1: er] | 1: (}"
  spaced    | "[3:  e\n]"
  named     | "[1 #n: n]"
  dependent | "[4 needs #n: d]"
  open      | "[1: x"
  close     | "]"
  backslash | "\\"
}

test "any notice is refused or fitted, and more room never scores less" (tokens: List<Token>) {
  marked = markup.parse(tokens.map(token => token.text).join("")) catch _ { return }
  outcomes = fit(marked, List.filled_by(40, at => Channel { name: "{at}", limit: at + 1 }))
  expect outcomes.map(outcome => outcome.version.score).is_sorted()
}
