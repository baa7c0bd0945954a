// The two guesses about a left-out phrase: whether it leaves a space, and whether its sentence goes
// on.
import server/scenarios { CommandResult, run_command }
import ./helpers { brackets, german_quotes, outcome_at, quotes, text_at, without_phrases }
import ./main { with_tool }

test "leaving out an aside doesn't join the words on either side of it" {
  aside = each("[1: , rear door,]", "[1: (rear door)]", "[1: , \{1: rear },]")
  expect text_at("Room 4{aside}10am", 11) == "Room 4 10am"
  expect outcome_at("Room 4{aside}10am", 10).excess() == 1
}

test "leaving out a phrase with a space in it doesn't change the room's number" {
  phrase = each("[1: , rear door]", "[1: B, rear door,]", "[1: B or 5]")
  expect text_at("Room 4{phrase}10am", 11) == "Room 4 10am"
}

test "an aside keeps words apart after a period, and before a number's sign" {
  expect text_at("10 a.m.[1: , rear door,]Room 4", 14) == "10 a.m. Room 4"
  expect text_at("Room 4[1: , rear door,].5 mi", 12) == "Room 4 .5 mi"
  expect text_at("Room 4[1: , rear door,]$5", 9) == "Room 4 $5"
}

test "an aside keeps a number apart from one that's split across a required phrase" {
  expect text_at(`Room 4[1: , rear door,].{2: 50 | 1: 5} mi`, 12) == "Room 4 .5 mi"
}

test "leaving out part of a word, or a phrase with no space, adds no space" {
  expect text_at("9[1: :00 to 9:30]am", 5) == "9am"
  expect text_at("10[1: :00 a.m.]–2", 5) == "10–2"
  expect text_at("book[1: (let)]s", 6) == "books"
}

table Filler | text: Str {
  letter     | "w"
  digit      | "7"
  space      | " "
  new_line   | "\n"
  comma      | ","
  colon      | ":"
  dash       | "-"
  bracket    | ")"
  dollar     | "$"
  nested     | "\{1: w}"
}

// Types an optional phrase straight between two texts, and returns what's printed without it.
fn without(left: Str, phrase: Str, right: Str) -> Text {
  without_phrases("{left}[1: {phrase}]{right}")
}

test "a left-out phrase never makes one number of two, or lengthens a whole word" (
  start: List<Filler>,
  end: List<Filler>,
) {
  phrase = (start + [Filler.letter] + end).map(filler => filler.text).join("")
  in_full = phrase.replace(Filler.nested.text, "w")
  has_space = in_full.bytes.any(byte => byte.is_space())
  expect without("Room 4", phrase, "10am").contains("410") == not has_space

  first_word = "Hall{in_full}".words().first() else panic("it starts with a word")
  if first_word.trim_end_chars(ascii_set(",:-)$")) == "Hall" {
    expect not without("Hall", phrase, "Sat").contains("HallSat")
  }
}

test "an aside leaves a space between anything that ends a word and anything that starts one" {
  left = each("4", "Hall", "café", "St.", "Come!", "free;", "(4)", "50%")
  aside = each(", rear door,", "(rear door)", "—all day—")
  for right in ["10am", "Sat", "él", ".5", "$5", "€5", "#5"] {
    expect without(left, aside, right) == "{left} {right}"
  }
}

test "a left-out aside leaves a space, and part of a word doesn't" with scenarios {
  notice = "Room 4[1: , rear door]10am, or 9[1: :00 to 9:30]am \{2: Saturday | 2: Sat}\n"
  with_tool(() => {
    expect run_command("-l text=23", input: notice) == CommandResult {
      stdout: """
        == text: 23 of 23 characters, score 2 ==
        Room 4 10am, or 9am Sat
        -- left out --
          line 1: "rear door"
          line 1: ":00 to 9:30"
          line 1: "Saturday" became "Sat"

        """,
    }
  })
}

test "a capital after a period starts a sentence, unless a comma comes first" {
  expect text_at("40 Elm St. [1: Suite 4], Springfield", 23) == "40 Elm St. Springfield"
  expect text_at("40 Elm St.[1: , Suite 4], Springfield", 23) == "40 Elm St., Springfield"
}

// Returns what's printed after `word`, when all the phrases that follow it are left out.
fn printed_after(word: Str, rest: Str) -> Text { without_phrases("{word}{rest}").trim_prefix(word) }

// The first phrase is typed in every way beside a second, which never has a say.
fn with_every_gap(first: Str) -> List<Text> {
  gaps = ["", " ", ",", ", ", "\n", ",\n"]
  seconds = ["", "[1: b]", "[1: B]", ", [1: , b]"]
  gaps.flat_map(
    before => seconds.flat_map(
      second => gaps.map(after => "{before}[1: {first}]{second}{after}Hall")
    )
  )
}

test "commas are mended after a period as after a word, if the sentence goes on" {
  first = each("a", "él", "(a)", ", A", ",4", " , A", "a | 1: A", "[1: a] B", "\{1: , A | 1: B}")
  for rest in with_every_gap(first) {
    expect printed_after("St.", rest) == printed_after("St", rest)
  }
}

test "no comma moves up to a period that ends a sentence" {
  first = each("A", "Él", "(A b)", "4th", "(, A)", "—", "面", "A | 1: a", "[1: A] b")
  for rest in with_every_gap(first) {
    expect printed_after("Come.", rest) == printed_after("Come!", rest)
  }
}

test "no comma moves up to other punctuation, whatever is left out" {
  punctuation = each("!", "?", ";", "…", ":", "—")
  for rest in ["a", ", a", "A"].flat_map(first => with_every_gap(first)) {
    expect rest.starts_with(",") or not printed_after("Come{punctuation}", rest).has(',')
  }
}

// Returns every pair of brackets or quotes, and one pair inside another, as they're typed in a
// notice.
fn typed_pairs() -> List<(Text, Text)> {
  escaped = brackets.map(((open, close)) => if open == "(" {
    (open, close)
  } else {
    ("\\{open}", "\\{close}")
  })

  escaped + quotes + german_quotes + [("(\"", "\")")]
}

// Returns what's printed after some text that ends with a closing quote or bracket.
fn printed_after_closing(enclosed: Str, rest: Str) -> Text {
  start = printed_after("", enclosed)
  printed_after("", enclosed + rest).trim_prefix(start)
}

test "after a sentence's end and any closers, commas are mended as after a period" {
  (open, close) = each(typed_pairs())
  end = each(".", "!", "?", "...", ". [1: Do.]", "![1:  a]", "[1:  a]?")

  // A space stays before a German closing quote, so here it isn't straight after the sentence's
  // end.
  if german_quotes.has((open, close)) and end is ". [1: Do.]" | "![1:  a]" { return }

  for rest in ["a", ", A", "A", "4th"].flat_map(first => with_every_gap(first)) {
    expect printed_after_closing("{open}Come{end}{close}", rest) == printed_after("Come.", rest)
  }
}

test "after any other closing quote or bracket, commas are mended as after a word" {
  (open, close) = each(typed_pairs())
  end = each("", ";", "…", ".,", ". Now", "[1: !]", ";[1: A]", ".[1: , a]")
  for rest in with_every_gap("A") {
    expect printed_after_closing("{open}Come{end}{close}", rest) == printed_after("Come", rest)
  }
}

test "the comma after an abbreviation stays, and counts" with scenarios {
  notice = "40 Elm St.[1: , rear door], Springfield\n"
  with_tool(() => {
    expect run_command("-l flyer=34 -l text=23 -l watch=22", input: notice) == CommandResult {
      exit_code: 1,
      stdout: """
        == flyer: 34 of 34 characters, score 1 ==
        40 Elm St., rear door, Springfield
        -- nothing left out --

        == text: 23 of 23 characters, score 0 ==
        40 Elm St., Springfield
        -- left out --
          line 1: "rear door"

        == watch: TOO LONG. The shortest version is 1 character over the limit of 22 ==
        40 Elm St., Springfield
        -- left out --
          line 1: "rear door"

        """,
    }
  })
}

test "the first phrase that's left out after a period decides on the comma" with scenarios {
  notice = "Sat 10 a.m. [1: sharp] [2: (doors close at noon)], Grace Hall\n"
  with_tool(() => {
    expect run_command("-l flyer=51 -l text=45 -l banner=29 -l watch=23", input: notice)
      == CommandResult {
        stdout: """
          == flyer: 51 of 51 characters, score 3 ==
          Sat 10 a.m. sharp (doors close at noon), Grace Hall
          -- nothing left out --

          == text: 45 of 45 characters, score 2 ==
          Sat 10 a.m. (doors close at noon), Grace Hall
          -- left out --
            line 1: "sharp"

          == banner: 29 of 29 characters, score 1 ==
          Sat 10 a.m. sharp, Grace Hall
          -- left out --
            line 1: "(doors close at noon)"

          == watch: 23 of 23 characters, score 0 ==
          Sat 10 a.m., Grace Hall
          -- left out --
            line 1: "sharp"
            line 1: "(doors close at noon)"

          """,
      }
  })
}

test "a comma moves up to an abbreviation, but not to a sentence's end" with scenarios {
  notice = "Open today. [1: If you need one], Grace Hall has bags. "
    + "We close at 2 p.m.[2: , Mon to Fri],\nor at noon on Sat.\n"
  with_tool(() => {
    expect run_command("-l flyer=100 -l banner=99 -l text=80", input: notice) == CommandResult {
      stdout: """
        == flyer: 100 of 100 characters, score 3 ==
        Open today. If you need one, Grace Hall has bags. We close at 2 p.m., Mon to Fri,
        or at noon on Sat.
        -- nothing left out --

        == banner: 83 of 99 characters, score 2 ==
        Open today. Grace Hall has bags. We close at 2 p.m., Mon to Fri,
        or at noon on Sat.
        -- left out --
          line 1: "If you need one"

        == text: 71 of 80 characters, score 0 ==
        Open today. Grace Hall has bags. We close at 2 p.m.,
        or at noon on Sat.
        -- left out --
          line 1: "If you need one"
          line 1: "Mon to Fri"

        """,
    }
  })
}

test "no comma moves up to a sentence that ends inside a bracket or a quote" with scenarios {
  notice = "(The front door is shut.) [1: If you can], bring a bag.\n"
    + "We say \"Welcome!\" [1: As always], no ID.\n"
    + "Sat (10 a.m.) [1: sharp], Grace Hall\nFree food (no ID!) [1: for all], tea too\n"
  with_tool(() => {
    expect run_command("-l text=117", input: notice) == CommandResult {
      stdout: """
        == text: 117 of 117 characters, score 0 ==
        (The front door is shut.) bring a bag.
        We say "Welcome!" no ID.
        Sat (10 a.m.), Grace Hall
        Free food (no ID!), tea too
        -- left out --
          line 1: "If you can"
          line 2: "As always"
          line 3: "sharp"
          line 4: "for all"

        """,
    }
  })
}

test "a phrase that's left out inside a bracket says whether the sentence ended" with scenarios {
  notice = "(It's shut. [1: Sorry.]) [1: If so], knock\nSat (10 a.m. [1: sharp]) [1: Jan 9], Hall\n"
    + "(Soup, tea…) [1: Sat only], all free\n"
  with_tool(() => {
    expect run_command("-l text=61", input: notice) == CommandResult {
      stdout: """
        == text: 61 of 61 characters, score 0 ==
        (It's shut.) knock
        Sat (10 a.m.), Hall
        (Soup, tea…), all free
        -- left out --
          line 1: "Sorry."
          line 1: "If so"
          line 2: "sharp"
          line 2: "Jan 9"
          line 3: "Sat only"

        """,
    }
  })
}
