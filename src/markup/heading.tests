test "a line break or a tab isn't the space that follows the colon" {
  expect full("a[1:\nb]") == "a\nb"
  expect full("a[1:\tb]") == "a\tb"
}

test "a time isn't taken for a score" {
  expect mistake(each("[10:30 sharp]", "[10 sharp]"))
    == "1:2 a score is followed by a colon and a space, as in [3: words]"
}

test "scores can't overflow" {
  expect mistake("[9223372036854775808: a]") == "1:2 this score is too large"
  expect mistake("[9223372036854775807: a] [1: b]") == "1:27 this score is too large"
}

test "a phrase can need any number of others, before or after it" {
  source = "[1 #a: x] [1 #b needs #a #niño-2: y | 1: z] [1 #niño-2: w]"
  expect parse(source).dependencies
    == [Dependency { phrase: 1, needs: 0 }, Dependency { phrase: 1, needs: 2 }]
  expect full(source) == "x y w"
}

test "a mistake in a name or a need is reported" {
  expect mistake("[1 needs #a: x]") == "1:10 no phrase is named #a"
  expect mistake("[1 #a: x] [1 #a: y]") == "1:14 two phrases are named #a"
  expect mistake("[1 needs a: x]") == "1:10 expected a name, as in [2 needs #bus: words]"
  expect mistake("[1 #: x]") == "1:5 expected a name after the #"
  expect mistake("[2: x | 1 #a: y]") == "1:11 a name or a need goes on a phrase's first wording"
}

fn marks_in(source: Str) -> List<Text> {
  [:phrase(phrase)] = parse(source).parts else panic("wrong parts")
  phrase.wordings.map(
    wording => wording.marks.map(mark => "{mark.kind.word} {mark.channel}").join(", ")
  )
}

test "any wording can be for some channels, or for all but some" {
  expect marks_in(`{3 #a needs #a only @flyer: x | 2: y | 1 not @banner @text: z}`)
    == ["only flyer", "", "not banner, not text"]
  expect marks_in("[1only@text@flyer\n\u{a0}@text : x]") == ["only text, only flyer, only text"]
}

test "a name that's spelled like a mark is only a name" {
  expect marks_in("[1 #only needs #only not @text: x]") == ["not text"]
}

expect full("@text [1: only @flyer: a@b.org]") == "@text only @flyer: a@b.org"

test "a mark names a default channel or a given one, exactly" {
  expect mistake("a\n[1 only @text\n @flier: x]") == "3:2 no channel is named @flier"
  expect mistake("[2: x | 1 not @Text: y]") == "1:15 no channel is named @Text"
  expect mistake("[1 only @niño-2: x]") == "1:9 no channel is named @niño-2"
  expect parse("[1 only @niño-2 @flyer: x]", [Channel { name: "niño-2", limit: 9 }]).parts.size == 1
}

test "a mark with no channel is reported" {
  expect mistake(each("[1 only: x]", "[1 only text: x]", "[1 only\nnot @text: x]"))
    == "1:4 expected a channel, as in [2 only @flyer: words]"
  expect mistake("[1 not @ text: x]") == "1:9 expected a name after the @"
}

test "a wording can't have `only` or `not` twice, or both" {
  expect mistake("[1 {each("only", "not")} @text\n{each("only", "not")} @flyer: x]")
    == "2:1 a wording can have just one `only` or `not`"
}

test "`always` comes last, and once" {
  expect marks_in("[2 not @flyer always @text @banner: x | 1: y]")
    == ["not flyer, always text, always banner", ""]
  expect mistake("[1 always @text\n{each("only", "not")} @text: x]")
    == "2:1 `only` or `not` goes before `always`"
  expect mistake("[1 always @text always @flyer: x]") == "1:17 a phrase can have just one `always`"
  expect mistake("[1 always: x]") == "1:4 expected a channel, as in [2 always @flyer: words]"
  expect mistake("[1 always @txt: x]") == "1:11 no channel is named @txt"
}

test "`always` can't go on a required phrase or a later wording" {
  expect mistake(each("\{1\nalways @text: x}", "[2: x | 1\nalways @text: y]"))
    == "2:1 `always` goes on an optional phrase's first wording"
}

test "a name or a need can't follow a channel" {
  expect mistake("[1 #a: x] [1 not @text {each("#b", "needs #a")}: y]")
    == "1:24 a name and needs go before any channels"
}

test "a channel with no mark, or a word that only starts like a mark, is no heading" {
  expect mistake(each("[1 @text: x]", "[1 #a@text: x]", "[1 notes: x]", "[1 only @text, x]"))
    == "1:2 a score is followed by a colon and a space, as in [3: words]"
}
