import ./helpers { brackets, german_quotes, quotes, text_at }

fn mended(text: Str) -> Text { join(pieces_in(text)) }

// Reads a text in which each _ stands for an omission, each ~ for a margin of one space, and each ^
// for a margin of one line break.
fn pieces_in(text: Str) -> List<Piece> {
  var pieces = List<Piece>()
  var at = 0
  for run in text.split_in(ascii_set("_~^")) {
    rest = run.trim_start_chars(notice.separators)
    words = rest.trim_end_chars(notice.separators)
    pieces.push(:gap(run[..run.size - rest.size]))
    if not words.is_empty() { pieces.push(:words(Words { text: words })) }
    pieces.push(:gap(rest[words.size..]))
    at += run.size
    match text.get(at) {
      some('_') => pieces.push(:omission(Omission {}))
      some('~') => pieces.push(:margin(" "))
      some('^') => pieces.push(:margin("\n"))
      else => {}
    }

    at += 1
  }

  pieces
}

expect mended(" a ,,  b\n\n c ,") == " a ,,  b\n\n c ,"

test "one space and at most one comma are left between words" {
  expect mended("free _ food") == "free food"
  expect mended("free _ _  _ food") == "free food"
  expect mended("bread, _, milk") == "bread, milk"
  expect mended("bread, _ milk") == "bread, milk"
  expect mended("bread _, milk") == "bread, milk"
  expect mended("4,_,9") == "4,9"
  expect mended("please _register") == "please register"
  expect mended("Sat_day") == "Satday"
}

test "nothing is left at either end" {
  expect mended("_, _ food, _, _") == "food"
  expect mended("_\n\nfood\n_") == "food"
  expect mended("_ _") == ""
}

test "punctuation that followed the omission moves up" {
  expect mended("bread, _.") == "bread."
  expect mended("bread, _, _! Come") == "bread! Come"
  expect mended("(bread _) and") == "(bread) and"
  expect mended("only _.5 miles") == "only .5 miles"
  expect mended("come _ :)") == "come :)"
}

test "no space is left inside a bracket or a quote" {
  expect mended("hall (_, room 4)") == "hall (room 4)"
  expect mended("_ ¡_ Comida!") == "¡Comida!"
  expect mended(`say "_ food _" there`) == `say "food" there`
  expect mended(`_ "_ food"`) == `"food"`
  expect mended(`"Harvest"_ stops`) == `"Harvest" stops`
}

test "a comma follows other punctuation only if it was written there" {
  expect mended("Come. _, bring bags") == "Come. bring bags"
  expect mended("Come._,bring bags") == "Come. bring bags"
  expect mended("Bring: _, bags") == "Bring: bags"
  expect mended("10 a.m., _, Main St") == "10 a.m., Main St"
}

test "a comma that mending would leave behind can go inside the brackets" {
  expect text_at("We have [1: eggs], milk and tea", 21) == "We have, milk and tea"
  expect text_at("We have [1: eggs,] milk and tea", 21) == "We have milk and tea"
  expect text_at("面包，[1: 鸡蛋]，牛奶", 6) == "面包，，牛奶"
  expect text_at("面包，[1: 鸡蛋，]牛奶", 6) == "面包，牛奶"
}

test "an omitted line leaves no blank, and paragraphs and indents stay" {
  expect mended("a\n_\nb") == "a\nb"
  expect mended("a\n\n_\nb") == "a\n\nb"
  expect mended("a\n_\n\n_\n\nb") == "a\n\nb"
  expect mended("a\n  _\n    b") == "a\n    b"
  expect mended("a\n  _, b") == "a\n  b"
}

test "a comma ends a line only if it was written at the end of one" {
  expect mended("bread, _\nBring") == "bread\nBring"
  expect mended("bread _,\nmilk") == "bread,\nmilk"
  expect mended("Neighbors,\n_\nFood") == "Neighbors,\nFood"
}

test "a margin is printed between words, and two that meet give one" {
  expect mended(each("a~b", "a~~b", "a~_b", "a_~b", "a~_~b")) == "a b"
  expect mended(each("a^b", "a^^b", "a~^b", "a^~b")) == "a\nb"
  expect mended("a,~b") == "a, b"
  expect mended("only~.5 miles") == "only .5 miles"
}

test "a margin is dropped where it's only padding" {
  expect mended(each("a ~b", "a~ b", "a ^b", "a^ b", "~a b~", "^_^a b^_^")) == "a b"
  expect mended(each("a\n~b", "a~\nb", "a\n^b")) == "a\nb"
  expect mended(each("a~, b", "a^, b", "a~_~, b")) == "a, b"
  expect mended(each("a~.", "a^.", "a~_.", "a, _~.")) == "a."
  expect mended(each("(~a~)", "(~_~a~_~)", "(^_ a)")) == "(a)"
  expect mended(`say "~a~" now`) == `say "a" now`
}

test "beside an omission, a margin is mended like any other space" {
  expect mended("a _^b") == "a\nb"
  expect mended("a\n\n_^b") == "a\n\nb"
  expect mended("Come._~,bring") == "Come. bring"
}

test "a margin stays outside a quotation, and is dropped just inside it" {
  quote = each(`"`, "'")
  start = each("", "$", "¡", "(", "...", "_", "~", "_~")
  earlier = each("", "{quote}a{quote} ", "Joe's 12\" kids' ")
  later = each("", ".", " now")
  expect mended("{earlier}say~{quote}{start}it's~{quote}{later}")
    == "{earlier}say {quote}{start.trim_chars(ascii_set("_~"))}it's{quote}{later}"
}

test "the space after a quotation stays, whatever its quotes are and however it ends" {
  (open, close) = each(quotes + german_quotes)
  inside = each("a", "a b!", "4", "a,", "a_", "a ~b.")
  for space in ["~", "_ ", "~_", "_~", "_, "] {
    expect mended("say {open}{inside}{close}{space}now").ends_with(" now")
  }
}

test "no space is left inside a quotation, whatever leads up to it" {
  (open, close) = each(quotes)
  lead = each("", "a ", "a\n", "a (", "a [", "a—", "a--", "a:", "a—_", "¡", "a “")
  for space in ["~", "_ ", "~_", "_, "] {
    expect mended("{lead}{open}{space}b c~{close}") == "{lead.replace("_", "")}{open}b c{close}"
  }
}

test "no white space is left before a closing quote or bracket that was typed with none" {
  (open, close) = each(quotes + brackets)
  last = each("", "a", "a.", "a!", "a:", "a—", "(a)")
  for gap in ["", " ", ",", ", ", "\t", "\n", ",\n  ", "~", "^", " _, "] {
    for end in ["_", "_,", "_~,", "_,~", "_, _,"] {
      for after in [" now", "~now", "_ now", "~_now"] {
        printed = mended("say {open}{last}{gap}{end}{close}{after}")
        start = "say {open}{last}"
        expect printed == "{start}{close} now" or printed == "{start},{close} now"
      }
    }
  }
}

test "a comma before a closing quote is kept as it is before a word" {
  expect mended(each(`"a _,"`, `"a, _,"`, "\"a\n_,\"")) == `"a,"`
  expect mended(`"a! _,"`) == `"a!"`
  expect mended(`"a.m., _,"`) == `"a.m.,"`
  expect mended(each("(a!,\n_,)", "(a!\n,_,)")) == "(a!,)"
  expect mended(each("(a!\n_,)", "(a!\n,\n_,)")) == "(a!)"
  expect mended(", _,)") == ")"
}

test "a space is still left before a quote that opens, or that was typed after one" {
  expect mended(`say _,"hi"`) == `say, "hi"`
  expect mended(`say _,"$5"`) == `say, "$5"`
  expect mended("say _,“hi”") == "say, “hi”"
  expect mended(`"a _, "`) == `"a, "`
}

expect mended(`say "a 'b~' c~".`) == `say "a 'b' c".`
expect mended("the kids~' table") == "the kids' table"

table Token | text: Str {
  word      | "a"
  number    | "5"
  space     | " "
  tab       | "\t"
  comma     | ","
  new_line  | "\n"
  period    | "."
  open      | "("
  quote     | "\""
  omission  | "_"
}

fn words_of(text: Str) -> List<Text> {
  text.split_in(ascii_set(" \t\n,.(\"")).filter(word => not word.is_empty()).map(word => "{word}")
}

test "mending never adds length, or joins or splits words" (tokens: List<Token>) {
  text = tokens.map(token => token.text).join("")
  unmended = text.replace("_", "")
  expect mended(text).size <= unmended.size
  expect words_of(mended(text)) == words_of(unmended)
}

fn mender_after(text: Str) -> Mender {
  var mender = Mender.new()
  for piece in pieces_in(text) { _ = mender.add(piece) }
  mender
}

// Each row's texts leave the same Mender, and no two rows do.
const mender_states: List<List<Text>> = [
  [""],
  ["a", "(a)", "it's", `"a"`, "“a”", "(a;)", "4, a", "a _ b", "a. b"],
  ["4", "a.5"],
  ["(", "a “", "¡"],
  ["a.", "4.", "a...", "(a.)", "(a!)", `"a?"`, "(a._)"],
  ["a!", "a?"],
  ["a;", "a…"],
  ["a:", "a—"],
  [`"a`, `"a" "b`],
  ["'a", "'it's"],
  [`"'a`],
  ["a ", "a~ ", "a ~"],
  ["a~", "a~~"],
  ["a^", "a~^"],
  ["a,"],
  ["a_", "a__"],
  ["a._", "a!_", "(a!)_"],
  ["a;_"],
  ["a _", "a~_", "a _ _", "a_ _"],
  ["a_ "],
]

// If this fails, ties and refusals for too many needs have changed too.
test "two texts leave the same Mender just when they always have" {
  for row, texts in mender_states {
    for other_row, others in mender_states {
      for text in texts {
        expect others.all(
          other => (mender_after(text) == mender_after(other)) == (row == other_row)
        )
      }
    }
  }
}
