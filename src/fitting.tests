import random
import ./helpers { outcome_at, text_at, texts_in }
import ./markup
import ./model

test "two small phrases beat one that scores more than either" {
  source = "Go [5: aaaaaaa] [3: bbb] [3: ccc]"
  expect text_at(source, 18) == "Go aaaaaaa bbb ccc"
  expect text_at(source, 10) == "Go bbb ccc"
  expect text_at(source, 5) == "Go"
}

test "the length that counts is the mended one" {
  source = "Get bread, [1: eggs], [2: milk]."
  expect text_at(source, 22) == "Get bread, eggs, milk."
  expect text_at(source, 21) == "Get bread, milk."
  expect text_at(source, 16) == "Get bread, milk."
  expect text_at(source, 15) == "Get bread."
}

test "a nested phrase appears and scores only with its wording" {
  source = `{2: Saturday [9: morning] | 3: Sat}`
  expect outcome_at(source, 16).version.score == 11
  expect text_at(source, 15) == "Sat"
}

test "a tie in score goes to the shorter version" {
  expect text_at(`{2: Saturday | 2: Sat}`, 100) == "Sat"
  expect text_at("Go [1: aaa] [1: bb]", 6) == "Go bb"
}

// The search keeps drafts that end alike together, so the third wording can get ahead of the
// second.
test "a tie in score and length goes the way that it always has" {
  expect text_at(`{1: aa! | 2: b. | 2: c?}`, 9) == "c?"
  expect text_at(`{1: aa! | 2: b. | 2: c;}`, 9) == "b."
}

test "when nothing fits, the excess is that of the shortest version" {
  outcome = outcome_at(`Come {2: Saturday | 1: Sat} [9: please].`, 5)
  expect outcome.version.text == "Come Sat." and outcome.excess() == 4
}

test "a space inside a bracket stays before an opening quote" {
  source = `Get [1: our ]"{2: Harvest Share | 1: Harvest}" box`
  expect text_at(source, 99) == `Get our "Harvest Share" box`
  expect text_at(source, 17) == `Get "Harvest" box`
  expect text_at(`Ask[1:  for ]"$5 off"`, 12) == `Ask "$5 off"`
}

test "a space stays after a closing quote that looks like an opening one" {
  expect text_at("„Tafel“[1:  morgen] um 10", 99) == "„Tafel“ morgen um 10"
  expect text_at(`Say "[9: hello there]"[1:  right] now`, 16) == `Say "" right now`
}

test "no space is left inside a quotation that opens after a dash" {
  expect text_at(`Hall—"[1: fresh] food"`, 12) == `Hall—"food"`
  expect text_at(`Hall—"Free [1: food ]"`, 99) == `Hall—"Free food"`
}

test "leaving out an aside doesn't join the words on either side of it" {
  aside = each("[1: , rear door,]", "[1: (rear door)]", "[1: , \{1: rear },]")
  expect text_at("Room 4{aside}10am", 11) == "Room 4 10am"
  expect outcome_at("Room 4{aside}10am", 10).excess() == 1
}

test "leaving out a phrase with a space in it doesn't change the room's number" {
  phrase = each("[1: , rear door]", "[1: B, rear door,]", "[1: B or 5]")
  expect text_at("Room 4{phrase}10am", 11) == "Room 4 10am"
}

test "an aside keeps words apart after a period, and before a number's sign" {
  expect text_at("10 a.m.[1: , rear door,]Room 4", 14) == "10 a.m. Room 4"
  expect text_at("Room 4[1: , rear door,].5 mi", 12) == "Room 4 .5 mi"
  expect text_at("Room 4[1: , rear door,]$5", 9) == "Room 4 $5"
}

test "an aside keeps a number apart from one that's split across a required phrase" {
  expect text_at(`Room 4[1: , rear door,].{2: 50 | 1: 5} mi`, 12) == "Room 4 .5 mi"
}

test "a period still closes before an optional phrase, and at the end of a wording" {
  expect text_at(each("Walk [1: about ].[2: 5]", `Walk [1: about ]{1: .}5`), 99) == "Walk about.5"
}

test "a quote that's typed against a required word leaves the quotation open" {
  expect text_at(`Open 'til 5. Say '{1: food }'.`, 99) == "Open 'til 5. Say 'food'."
}

test "leaving out part of a word, or a phrase with no space, adds no space" {
  expect text_at("9[1: :00 to 9:30]am", 5) == "9am"
  expect text_at("10[1: :00 a.m.]–2", 5) == "10–2"
  expect text_at("book[1: (let)]s", 6) == "books"
}

// Word processors and mail programs type these, and they look like any other space.
test "a no-break space beside a phrase is a space" {
  expect text_at("Free[1: \u{a0}fresh\u{a0}]fruit", 10) == "Free fruit"
  expect text_at("Room 4[1: B\u{a0}]10am", 11) == "Room 4 10am"
  expect text_at("bread,\u{a0}[1: eggs],\u{a0}milk", 14) == "bread, milk"
}

test "a no-break space that's away from any phrase is printed as it was typed" {
  expect text_at("At: 10\u{a0}am,\u{a0}Hall [1: B]", 15) == "At: 10\u{a0}am,\u{a0}Hall"
}

test "a capital after a period starts a sentence, unless a comma comes first" {
  expect text_at("40 Elm St. [1: Suite 4], Springfield", 23) == "40 Elm St. Springfield"
  expect text_at("40 Elm St.[1: , Suite 4], Springfield", 23) == "40 Elm St., Springfield"
}

test "a comma that mending would leave behind can go inside the brackets" {
  expect text_at("We have [1: eggs], milk and tea", 21) == "We have, milk and tea"
  expect text_at("We have [1: eggs,] milk and tea", 21) == "We have milk and tea"
  expect text_at("面包，[1: 鸡蛋]，牛奶", 6) == "面包，，牛奶"
  expect text_at("面包，[1: 鸡蛋，]牛奶", 6) == "面包，牛奶"
}

expect text_at("[1: Hello]", 4) == ""

test "a phrase waits for room for the one it needs, before or after it" {
  expect text_at("Go [1 #bus: by bus] [9 needs #bus: 12]", 11) == "Go by bus"
  expect text_at("Go [1 #bus: by bus] [9 needs #bus: 12]", 8) == "Go"
  expect text_at("Go [9 needs #bus: on a] [1 #bus: city bus]", 10) == "Go"
}

test "any wording of a phrase meets a need, and every wording has its needs" {
  source = "[2 #bus: Bus twelve | 1: Bus] [9 needs #bus: is free | 8: $0]"
  expect text_at(source, 6) == "Bus $0"
  expect text_at(source, 2) == ""
}

test "phrases that need each other appear together or not at all" {
  source = "Go [1 #a needs #b: a] [1 #b needs #a: b]"
  expect text_at(source, 6) == "Go a b" and text_at(source, 5) == "Go"
}

test "what a required phrase needs counts toward the shortest version" {
  expect outcome_at(`[1 #a: aaaa] {1 needs #a: b}`, 2).excess() == 4
}

test "a notice shrinks alike, whichever kinds of space it's typed with" (seed: u64) {
  sample = model.sample(seed)
  if sample.readings().is_empty() { return }

  spaces = ["\u{a0}", "\u{2009}", "\u{202f}", "\u{3000}"]
  var rng = random.new(seed), pasted = ""
  for c in sample.source().chars {
    pasted.add(if c == ' ' and rng.below(2) == 0 { spaces[rng.below(spaces.size)] } else { "{c}" })
  }

  limit = 1 + rng.below(90)
  var printed = text_at(pasted, limit)
  for space in spaces { printed = printed.replace(space, " ") }
  expect printed == text_at(sample.source(), limit)
}

const unicode_spaces = "\u{a0}\u{1680}\u{2000}\u{2007}\u{200a}\u{202f}\u{205f}\u{3000}"

// Returns whether there's only white space and commas between this place and a line break.
fn is_beside_line_break(text: Str, at: Size) -> Bool {
  between = ascii_set(" \t,")
  text[..at].trim_end_chars(between).ends_with("\n")
    or text[at..].trim_start_chars(between).starts_with("\n")
}

test "pasted line breaks, and pasted spaces beside them, change nothing that's printed" (
  seed: u64,
) {
  sample = model.sample(seed)
  if sample.readings().is_empty() { return }

  source = sample.source()
  breaks = ["\n", "\r\n", "\u{2028}", "\u{2029}"]
  spaces = unicode_spaces.char_list()
  var rng = random.new(seed), pasted = "", at = 0
  for c in source.chars {
    pasted.add(match c {
      '\n' => breaks[rng.below(breaks.size)]
      ' ' if is_beside_line_break(source, at) => "{spaces[rng.below(spaces.size)]}"
      else => "{c}"
    })

    at += c.utf8_size()
  }

  limit = 1 + rng.below(90)
  expect outcome_at(pasted, limit) == outcome_at(source, limit)
  expect outcome_at(pasted, limit, :one_line) == outcome_at(source, limit, :one_line)
}

test "a pasted space between two words on a line is printed as it was typed" {
  space = each(unicode_spaces.char_list())
  line = "b{space}c,{space}d"
  expect text_at("a\n{line}\u{2028}e", 99, :one_line) == "a | {line} | e"
}

test "whatever might end a line is refused, or isn't in a one-line version" {
  line_break = each("\n\r\u{b}\u{c}\u{1c}\u{1d}\u{1e}\u{85}\u{2028}\u{2029}".char_list())
  place = each("a_b", "_a_", "a_[1: _b_c_]_d", "a\{1: b | 2: _c_d}", "a\\_b", "a,_,b", "a\r_b")
  outcome = outcome_at(place.replace("_", "{line_break}"), 99, :one_line) catch e {
    expect "{e}".contains("a control character can't be printed")
    return
  }

  expect outcome.version.text.chars.all(c => c is ' '..='~')
}

// With these, a notice has every kind of phrase and of punctuation, and often a mistake.
table Token | text: Str {
  word      | "é5"
  space     | " "
  comma     | ", "
  new_line  | "\n"
  period    | "."
  bracket   | "("
  quote     | "\""
  optional  | "[2: ab]"
  leading   | "[1: , c,]"
  choice    | "\{3: long\n[1: er] | 1: (}"
  spaced    | "[3:  e\n]"
  named     | "[1 #n: n]"
  dependent | "[4 needs #n: d]"
  open      | "[1: x"
  close     | "]"
  backslash | "\\"
}

test "any notice is refused or fitted, and more room never scores less" (tokens: List<Token>) {
  marked = markup.parse(tokens.map(token => token.text).join("")) catch _ { return }
  outcomes = fit(marked, List.filled_by(40, at => Channel { name: "{at}", limit: at + 1 }))
  expect outcomes.map(outcome => outcome.version.score).is_sorted()
}
