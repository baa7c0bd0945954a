import ./version

// Returns the version in which each of the first 9 phrases has its first wording.
fn full(source: Str) -> Text {
  first_wordings = Map.of_pairs(List.filled_by(9, id => (Size(id), Size(0))))
  version.render(parse(source), "text", first_wordings).text
}

fn mistake(source: Str) -> Text {
  _ = parse(source) catch e { return "{e.line}:{e.column} {e.message}" }
  "no mistake"
}

test "phrases nest, and have alternatives" {
  [:words(Words { text: "Free", next: none }), :gap(" "), :phrase(outer)] =
    parse("Free [3: \{2: a | 1: b} c | 1: d]").parts else panic("wrong parts")
  expect outer.id == 0 and outer.is_optional
  expect outer.wordings[1] == Wording { score: 1, parts: [:words(Words { text: "d" })] }

  [:phrase(inner), ..] = outer.wordings[0].parts else panic("wrong parts")
  expect inner.id == 1 and not inner.is_optional
  expect inner.wordings.map(wording => wording.score) == [2, 1]
}

test "white space that only lays the markup out isn't printed" {
  expect full("\n a [ 2:\n  b  c \n | 1: d ]! \n") == "a b  c!"
  expect full("a[1: , b,] c") == "a, b, c"
}

test "a backslash escapes a delimiter, or joins two lines" {
  expect full(`\[a\] \{b\} \| \\`) == `[a] {b} | \`
  expect full("a \\\nb") == "a b"
}

test "white space at the notice's start is dropped, even after a joined line" {
  expect full(each("\\\n  a", " \\\n\n\\\n a")) == "a"
}

expect full("\u{feff}a\r\n\r\nb\r\n") == "a\n\nb"

test "a mistake is reported where it is" {
  expect mistake(each(" \n", "\\\n ")) == "1:1 the notice is empty"
  expect mistake("a\né [1: b") == "2:3 this phrase has no closing ]"
  expect mistake(`{1: b]`) == "1:1 this phrase has no closing }"
  expect mistake("a | b") == `1:3 this | is outside any phrase. To print it, write \|`
  expect mistake("[b]") == "1:2 a wording starts with its score, as in [3: words]"
  expect mistake("[2: a | b]") == "1:9 a wording starts with its score, as in [3: words]"
  expect mistake("[0: a]") == "1:2 a score is at least 1"
  expect mistake("a \u{1b}[2J") == "1:3 a control character can't be printed"
  expect mistake(each(`a\b`, `a\`)) == `1:2 a \ goes before one of [ ] { } | \ or at a line's end`
}

test "a wording can't be kept and print nothing" {
  expect mistake(each("[1: ]", "[1: ,]", "[1: [1: a] [1: b]]"))
    == "1:2 this wording needs some words that aren't optional"
  expect full(`[1: {1: a}]`) == "a"
}

expect mistake("[1: a".repeat(100_000)).ends_with("phrases are nested too deeply")

test "a wording needs words of its own, even around an `always` phrase" {
  expect mistake("[1: [1 always @text: a]]")
    == "1:2 this wording needs some words that aren't optional"
}
