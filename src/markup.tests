import ./version

// Returns the version in which each of the first 9 phrases has its first wording.
fn full(source: Str) -> Text {
  first_wordings = Map.of_pairs(List.filled_by(9, id => (Size(id), Size(0))))
  version.render(parse(source), "text", first_wordings).text
}

fn mistake(source: Str) -> Text {
  _ = parse(source) catch e { return "{e.line}:{e.column} {e.message}" }
  "no mistake"
}

test "phrases nest, and have alternatives" {
  [:words(Words { text: "Free", next: none }), :gap(" "), :phrase(outer)] =
    parse("Free [3: \{2: a | 1: b} c | 1: d]").parts else panic("wrong parts")
  expect outer.id == 0 and outer.is_optional
  expect outer.wordings[1] == Wording { score: 1, parts: [:words(Words { text: "d" })] }

  [:phrase(inner), ..] = outer.wordings[0].parts else panic("wrong parts")
  expect inner.id == 1 and not inner.is_optional
  expect inner.wordings.map(wording => wording.score) == [2, 1]
}

test "white space that only lays the markup out isn't printed" {
  expect full("\n a [ 2:\n  b  c \n | 1: d ]! \n") == "a b  c!"
  expect full("a[1: , b,] c") == "a, b, c"
}

test "white space just inside a bracket is read as if it stood outside" {
  expect full("a[1:  b ]c") == "a b c"
  expect full(`a{2:  b | 1: x }c`) == "a b c"
  expect full("a[1: \n\nb\n  ]c") == "a\n\nb\n  c"
  expect full("a[1: \\\n b \\\n]c") == "a b c"
  expect full("a[1: b]c") == "abc"
}

test "a line break or a tab isn't the space that follows the colon" {
  expect full("a[1:\nb]") == "a\nb"
  expect full("a[1:\tb]") == "a\tb"
}

test "white space around a | isn't printed with the wording before it, even from a nested phrase" {
  expect full(`a{2: b | 1:  x}c`) == "abc"
  expect full(`a{2: {1: b }| 1: {1:  x}}c`) == "abc"
}

test "a backslash escapes a delimiter, or joins two lines" {
  expect full(`\[a\] \{b\} \| \\`) == `[a] {b} | \`
  expect full("a \\\nb") == "a b"
}

test "white space at the notice's start is dropped, even after a joined line" {
  expect full(each("\\\n  a", " \\\n\n\\\n a")) == "a"
}

expect full("\u{feff}a\r\n\r\nb\r\n") == "a\n\nb"

test "a mistake is reported where it is" {
  expect mistake(each(" \n", "\\\n ")) == "1:1 the notice is empty"
  expect mistake("a\né [1: b") == "2:3 this phrase has no closing ]"
  expect mistake(`{1: b]`) == "1:1 this phrase has no closing }"
  expect mistake("a | b") == `1:3 this | is outside any phrase. To print it, write \|`
  expect mistake("[b]") == "1:2 a wording starts with its score, as in [3: words]"
  expect mistake("[2: a | b]") == "1:9 a wording starts with its score, as in [3: words]"
  expect mistake("[0: a]") == "1:2 a score is at least 1"
  expect mistake("a \u{1b}[2J") == "1:3 a control character can't be printed"
  expect mistake(each(`a\b`, `a\`)) == `1:2 a \ goes before one of [ ] { } | \ or at a line's end`
}

test "a time isn't taken for a score" {
  expect mistake(each("[10:30 sharp]", "[10 sharp]"))
    == "1:2 a score is followed by a colon and a space, as in [3: words]"
}

test "a wording can't be kept and print nothing" {
  expect mistake(each("[1: ]", "[1: ,]", "[1: [1: a] [1: b]]"))
    == "1:2 this wording needs some words that aren't optional"
  expect full(`[1: {1: a}]`) == "a"
}

test "scores can't overflow" {
  expect mistake("[9223372036854775808: a]") == "1:2 this score is too large"
  expect mistake("[9223372036854775807: a] [1: b]") == "1:27 this score is too large"
}

expect mistake("[1: a".repeat(100_000)).ends_with("phrases are nested too deeply")

test "a phrase can need any number of others, before or after it" {
  source = "[1 #a: x] [1 #b needs #a #niño-2: y | 1: z] [1 #niño-2: w]"
  expect parse(source).dependencies
    == [Dependency { phrase: 1, needs: 0 }, Dependency { phrase: 1, needs: 2 }]
  expect full(source) == "x y w"
}

test "a mistake in a name or a need is reported" {
  expect mistake("[1 needs #a: x]") == "1:10 no phrase is named #a"
  expect mistake("[1 #a: x] [1 #a: y]") == "1:14 two phrases are named #a"
  expect mistake("[1 needs a: x]") == "1:10 expected a name, as in [2 needs #bus: words]"
  expect mistake("[1 #: x]") == "1:5 expected a name after the #"
  expect mistake("[2: x | 1 #a: y]") == "1:11 a name or a need goes on a phrase's first wording"
}

fn marks_in(source: Str) -> List<Text> {
  [:phrase(phrase)] = parse(source).parts else panic("wrong parts")
  phrase.wordings.map(
    wording => wording.marks.map(mark => "{mark.kind.word} {mark.channel}").join(", ")
  )
}

test "any wording can be for some channels, or for all but some" {
  expect marks_in(`{3 #a needs #a only @flyer: x | 2: y | 1 not @banner @text: z}`)
    == ["only flyer", "", "not banner, not text"]
  expect marks_in("[1only@text@flyer\n\u{a0}@text : x]") == ["only text, only flyer, only text"]
}

test "a name that's spelled like a mark is only a name" {
  expect marks_in("[1 #only needs #only not @text: x]") == ["not text"]
}

expect full("@text [1: only @flyer: a@b.org]") == "@text only @flyer: a@b.org"

test "a mark names a default channel or a given one, exactly" {
  expect mistake("a\n[1 only @text\n @flier: x]") == "3:2 no channel is named @flier"
  expect mistake("[2: x | 1 not @Text: y]") == "1:15 no channel is named @Text"
  expect mistake("[1 only @niño-2: x]") == "1:9 no channel is named @niño-2"
  expect parse("[1 only @niño-2 @flyer: x]", [Channel { name: "niño-2", limit: 9 }]).parts.size == 1
}

test "a mark with no channel is reported" {
  expect mistake(each("[1 only: x]", "[1 only text: x]", "[1 only\nnot @text: x]"))
    == "1:4 expected a channel, as in [2 only @flyer: words]"
  expect mistake("[1 not @ text: x]") == "1:9 expected a name after the @"
}

test "a wording can't have `only` or `not` twice, or both" {
  expect mistake("[1 {each("only", "not")} @text\n{each("only", "not")} @flyer: x]")
    == "2:1 a wording can have just one `only` or `not`"
}

test "`always` comes last, and once" {
  expect marks_in("[2 not @flyer always @text @banner: x | 1: y]")
    == ["not flyer, always text, always banner", ""]
  expect mistake("[1 always @text\n{each("only", "not")} @text: x]")
    == "2:1 `only` or `not` goes before `always`"
  expect mistake("[1 always @text always @flyer: x]") == "1:17 a phrase can have just one `always`"
  expect mistake("[1 always: x]") == "1:4 expected a channel, as in [2 always @flyer: words]"
  expect mistake("[1 always @txt: x]") == "1:11 no channel is named @txt"
}

test "`always` can't go on a required phrase or a later wording" {
  expect mistake(each("\{1\nalways @text: x}", "[2: x | 1\nalways @text: y]"))
    == "2:1 `always` goes on an optional phrase's first wording"
}

test "a wording needs words of its own, even around an `always` phrase" {
  expect mistake("[1: [1 always @text: a]]")
    == "1:2 this wording needs some words that aren't optional"
}

test "a name or a need can't follow a channel" {
  expect mistake("[1 #a: x] [1 not @text {each("#b", "needs #a")}: y]")
    == "1:24 a name and needs go before any channels"
}

test "a channel with no mark, or a word that only starts like a mark, is no heading" {
  expect mistake(each("[1 @text: x]", "[1 #a@text: x]", "[1 notes: x]", "[1 only @text, x]"))
    == "1:2 a score is followed by a colon and a space, as in [3: words]"
}
