import ./helpers { brackets, german_quotes, quotes, without_phrases }
import ./markup

// Phrase 0 holds phrase 1 in its full wording, and phrase 2 in its alternative.
fn cuts_for(chosen: [(Size, Size)]) -> List<Cut> {
  marked = markup.parse("Get [2: fresh\n[1: local] fruit | 1: [1: ripe] pears] today")
  render(marked, "text", Map.of_pairs(chosen)).cuts
}

expect cuts_for([(0, 0), (1, 0)]) == []

test "an omitted phrase is listed once, with all that's nested in it" {
  expect cuts_for([]) == [Cut { line: 1, text: "fresh\nlocal fruit", replacement: none }]
}

test "a nested phrase is listed if its wording appears without it" {
  expect cuts_for([(0, 0)]) == [Cut { line: 2, text: "local", replacement: none }]
}

test "a shortened phrase is listed with what was printed in its place" {
  expect cuts_for([(0, 1)]) == [
    Cut { line: 1, text: "fresh\nlocal fruit", replacement: "pears" },
    Cut { line: 2, text: "ripe", replacement: none },
  ]
}

test "a listed phrase has the spaces that were typed inside its nested brackets" {
  marked = markup.parse("Get[2:  [1: fresh ]fruit[1:  too ], now ]please")
  expect render(marked, "text", Selection()).cuts.map(cut => cut.text) == ["fresh fruit too, now"]
}

test "a phrase isn't for a channel only if its own marks bar every wording" {
  marked = markup.parse(
    "[1 #a only @flyer: a | 1 not @text: b] [1 only @flyer: c | 1: d]"
      + "[1 needs #a: e] [1: \{1 not @text: f}]"
  )
  expect render(marked, "text", Selection()).cuts.map(cut => cut.is_for_channel)
    == [false, true, true, true]
}

table Filler | text: Str {
  letter     | "w"
  digit      | "7"
  space      | " "
  new_line   | "\n"
  comma      | ","
  colon      | ":"
  dash       | "-"
  bracket    | ")"
  dollar     | "$"
  nested     | "\{1: w}"
}

// Types an optional phrase straight between two texts, and returns what's printed without it.
fn without(left: Str, phrase: Str, right: Str) -> Text {
  without_phrases("{left}[1: {phrase}]{right}")
}

test "a left-out phrase never makes one number of two, or lengthens a whole word" (
  start: List<Filler>,
  end: List<Filler>,
) {
  phrase = (start + [Filler.letter] + end).map(filler => filler.text).join("")
  in_full = phrase.replace(Filler.nested.text, "w")
  has_space = in_full.bytes.any(byte => byte.is_space())
  expect without("Room 4", phrase, "10am").contains("410") == not has_space

  first_word = "Hall{in_full}".words().first() else panic("it starts with a word")
  if first_word.trim_end_chars(ascii_set(",:-)$")) == "Hall" {
    expect not without("Hall", phrase, "Sat").contains("HallSat")
  }
}

test "an aside leaves a space between anything that ends a word and anything that starts one" {
  left = each("4", "Hall", "café", "St.", "Come!", "free;", "(4)", "50%")
  aside = each(", rear door,", "(rear door)", "—all day—")
  for right in ["10am", "Sat", "él", ".5", "$5", "€5", "#5"] {
    expect without(left, aside, right) == "{left} {right}"
  }
}

// Returns what's printed after `word`, when all the phrases that follow it are left out.
fn printed_after(word: Str, rest: Str) -> Text { without_phrases("{word}{rest}").trim_prefix(word) }

// The first phrase is typed in every way beside a second, which never has a say.
fn with_every_gap(first: Str) -> List<Text> {
  gaps = ["", " ", ",", ", ", "\n", ",\n"]
  seconds = ["", "[1: b]", "[1: B]", ", [1: , b]"]
  gaps.flat_map(
    before => seconds.flat_map(
      second => gaps.map(after => "{before}[1: {first}]{second}{after}Hall")
    )
  )
}

test "commas are mended after a period as after a word, if the sentence goes on" {
  first = each("a", "él", "(a)", ", A", ",4", " , A", "a | 1: A", "[1: a] B", "\{1: , A | 1: B}")
  for rest in with_every_gap(first) {
    expect printed_after("St.", rest) == printed_after("St", rest)
  }
}

test "no comma moves up to a period that ends a sentence" {
  first = each("A", "Él", "(A b)", "4th", "(, A)", "—", "面", "A | 1: a", "[1: A] b")
  for rest in with_every_gap(first) {
    expect printed_after("Come.", rest) == printed_after("Come!", rest)
  }
}

test "no comma moves up to other punctuation, whatever is left out" {
  punctuation = each("!", "?", ";", "…", ":", "—")
  for rest in ["a", ", a", "A"].flat_map(first => with_every_gap(first)) {
    expect rest.starts_with(",") or not printed_after("Come{punctuation}", rest).has(',')
  }
}

// Returns every pair of brackets or quotes, and one pair inside another, as they're typed in a
// notice.
fn typed_pairs() -> List<(Text, Text)> {
  escaped = brackets.map(((open, close)) => if open == "(" {
    (open, close)
  } else {
    ("\\{open}", "\\{close}")
  })

  escaped + quotes + german_quotes + [("(\"", "\")")]
}

// Returns what's printed after some text that ends with a closing quote or bracket.
fn printed_after_closing(enclosed: Str, rest: Str) -> Text {
  start = printed_after("", enclosed)
  printed_after("", enclosed + rest).trim_prefix(start)
}

test "after a sentence's end and any closers, commas are mended as after a period" {
  (open, close) = each(typed_pairs())
  end = each(".", "!", "?", "...", ". [1: Do.]", "![1:  a]", "[1:  a]?")

  // A space stays before a German closing quote, so here it isn't straight after the sentence's
  // end.
  if german_quotes.has((open, close)) and end is ". [1: Do.]" | "![1:  a]" { return }

  for rest in ["a", ", A", "A", "4th"].flat_map(first => with_every_gap(first)) {
    expect printed_after_closing("{open}Come{end}{close}", rest) == printed_after("Come.", rest)
  }
}

test "after any other closing quote or bracket, commas are mended as after a word" {
  (open, close) = each(typed_pairs())
  end = each("", ";", "…", ".,", ". Now", "[1: !]", ";[1: A]", ".[1: , a]")
  for rest in with_every_gap("A") {
    expect printed_after_closing("{open}Come{end}{close}", rest) == printed_after("Come", rest)
  }
}

// Returns the versions in which the notice's first phrase is kept and left out.
fn with_and_without_first(source: Str) -> List<Text> {
  marked = markup.parse(source)
  all_kept = Map.of_pairs(List.filled_by(4, id => (PhraseId(id), Size(0))))
  var rest_kept = copy all_kept
  _ = rest_kept.swap_remove(0)
  [render(marked, "text", all_kept).text, render(marked, "text", rest_kept).text]
}

test "punctuation before a required phrase is mended as it is before the same letters" {
  punctuation = each(".!?:;…)”’»\"'(“$-".char_list())
  (word, phrase) = each(
    ("5", `{1: 5 | 1: (}`),
    ("él", `{1: él}`),
    ("Sat", `{1: {1: S}at}`),
    ("50", `{1: [1: 5]0}`),
    ("5", "\\\n\{1: 5}"),
  )

  for start in ["a", "4", `"a 'b`] {
    for first in ["[1: b ]", " [1: b]", "[1: , b,]", ", [1: b\n]", " [1: b] c"] {
      for end in ["", "[1:  c ]{punctuation}."] {
        expect with_and_without_first("{start}{first}{punctuation}{phrase}{end}")
          == with_and_without_first("{start}{first}{punctuation}{word}{end}")
      }
    }
  }
}

test "punctuation still closes before any other phrase" {
  punctuation = each(".!?:;…)”’»".char_list())
  for phrase in ["[1: 5]", ` {1: 5}`, `{1:  5}`, `{1: {1:  5}}`, `{1: (5) | 1: 5}`, `{1: , 5}`] {
    [kept, left_out] =
      with_and_without_first("a [1: b ]{punctuation}{phrase}") else panic("there are two")
    expect kept.starts_with("a b{punctuation}") and left_out.starts_with("a{punctuation}")
  }
}
