// What becomes of white space inside brackets, from parsing to printing.
import server/scenarios { CommandResult, run_command }
import ../helpers { without_phrases }
import ../main { with_tool }
import ../version { Selection, render }

test "white space just inside a bracket is read as if it stood outside" {
  expect full("a[1:  b ]c") == "a b c"
  expect full(`a{2:  b | 1: x }c`) == "a b c"
  expect full("a[1: \n\nb\n  ]c") == "a\n\nb\n  c"
  expect full("a[1: \\\n b \\\n]c") == "a b c"
  expect full("a[1: b]c") == "abc"
}

test "white space around a | isn't printed with the wording before it, even from a nested phrase" {
  expect full(`a{2: b | 1:  x}c`) == "abc"
  expect full(`a{2: {1: b }| 1: {1:  x}}c`) == "abc"
}

test "a space before a closing bracket keeps two words apart" with scenarios {
  notice = "Free [1: fresh ]fruit\n"
  with_tool(() => {
    expect run_command("-l flyer=16 -l text=15", input: notice) == CommandResult {
      stdout: """
        == flyer: 16 of 16 characters, score 1 ==
        Free fresh fruit
        -- nothing left out --

        == text: 10 of 15 characters, score 0 ==
        Free fruit
        -- left out --
          line 1: "fresh"

        """,
    }
  })
}

test "a space before a closing bracket stays when the phrase is left out, and counts"
    with scenarios {
  notice = "Room 4[1: , rear door, ]10am\n"
  with_tool(() => {
    expect run_command("-l flyer=40 -l text=11 -l watch=10", input: notice) == CommandResult {
      exit_code: 1,
      stdout: """
        == flyer: 23 of 40 characters, score 1 ==
        Room 4, rear door, 10am
        -- nothing left out --

        == text: 11 of 11 characters, score 0 ==
        Room 4 10am
        -- left out --
          line 1: "rear door"

        == watch: TOO LONG. The shortest version is 1 character over the limit of 10 ==
        Room 4 10am
        -- left out --
          line 1: "rear door"

        """,
    }
  })
}

test "a second space after the colon stands before the phrase" with scenarios {
  notice = "Open Saturday[2:  and Sunday].\n"
  with_tool(() => {
    expect run_command("-l flyer=25 -l text=24", input: notice) == CommandResult {
      stdout: """
        == flyer: 25 of 25 characters, score 2 ==
        Open Saturday and Sunday.
        -- nothing left out --

        == text: 14 of 24 characters, score 0 ==
        Open Saturday.
        -- left out --
          line 1: "and Sunday"

        """,
    }
  })
}

test "a line break before a closing bracket stays" with scenarios {
  notice = "Grace Hall\n[1: Rear door\n]40 Elm St\n"
  with_tool(() => {
    expect run_command("-l flyer=30 -l text=29", input: notice) == CommandResult {
      stdout: """
        == flyer: 30 of 30 characters, score 1 ==
        Grace Hall
        Rear door
        40 Elm St
        -- nothing left out --

        == text: 20 of 29 characters, score 0 ==
        Grace Hall
        40 Elm St
        -- left out --
          line 2: "Rear door"

        """,
    }
  })
}

test "a space inside a bracket serves every wording, and nested phrases" with scenarios {
  notice = "[3: Food Bank: ]Free \{4: groceries | 1: food }[2: today [1: only ]]at noon.\n"
  with_tool(() => {
    expect run_command("-l flyer=45 -l text=44 -l banner=18", input: notice) == CommandResult {
      stdout: """
        == flyer: 45 of 45 characters, score 10 ==
        Food Bank: Free groceries today only at noon.
        -- nothing left out --

        == text: 40 of 44 characters, score 9 ==
        Food Bank: Free groceries today at noon.
        -- left out --
          line 1: "only"

        == banner: 18 of 18 characters, score 1 ==
        Free food at noon.
        -- left out --
          line 1: "Food Bank:"
          line 1: "groceries" became "food"
          line 1: "today only"

        """,
    }
  })
}

test "two spaces inside brackets that meet give one" with scenarios {
  notice = "Free[1:  fresh ][2:  local ]fruit\n"
  with_tool(() => {
    expect run_command("-l flyer=22 -l text=21 -l banner=10", input: notice) == CommandResult {
      stdout: """
        == flyer: 22 of 22 characters, score 3 ==
        Free fresh local fruit
        -- nothing left out --

        == text: 16 of 21 characters, score 2 ==
        Free local fruit
        -- left out --
          line 1: "fresh"

        == banner: 10 of 10 characters, score 0 ==
        Free fruit
        -- left out --
          line 1: "fresh"
          line 1: "local"

        """,
    }
  })
}

test "a space inside a bracket is dropped where it's only padding" with scenarios {
  notice = "[1:  Hi! ] Get bread, [2:  eggs ], [3: milk ][1: , tea ]. "
    + "Come ([1:  all ] free) on Sat[2: urday ].\n"
  with_tool(() => {
    expect run_command("-l flyer=80 -l text=30", input: notice) == CommandResult {
      stdout: """
        == flyer: 60 of 80 characters, score 10 ==
        Hi! Get bread, eggs, milk, tea. Come (all free) on Saturday.
        -- nothing left out --

        == text: 30 of 30 characters, score 0 ==
        Get bread. Come (free) on Sat.
        -- left out --
          line 1: "Hi!"
          line 1: "eggs"
          line 1: "milk"
          line 1: "tea"
          line 1: "all"
          line 1: "urday"

        """,
    }
  })
}

test "a space that starts a shorter wording keeps two numbers apart, and counts" with scenarios {
  notice = "Open Jan 9\{2: , 10am to 1pm | 1:  10-1}\n"
  with_tool(() => {
    expect run_command("-l flyer=23 -l text=15 -l watch=14", input: notice) == CommandResult {
      exit_code: 1,
      stdout: """
        == flyer: 23 of 23 characters, score 2 ==
        Open Jan 9, 10am to 1pm
        -- nothing left out --

        == text: 15 of 15 characters, score 1 ==
        Open Jan 9 10-1
        -- left out --
          line 1: "10am to 1pm" became "10-1"

        == watch: TOO LONG. The shortest version is 1 character over the limit of 14 ==
        Open Jan 9 10-1
        -- left out --
          line 1: "10am to 1pm" became "10-1"

        """,
    }
  })
}

test "a space that starts a shorter wording is dropped where it's only padding" with scenarios {
  notice = "Open Sat\{2: , 10am to 1pm | 1:  10-1} at \{2: Grace Hall | 1:   Hall} "
    + "(\{2: rear door | 1:  rear})\{2: , 40 Elm St | 1:  , Elm St}. Get $1\{2: 0.00 | 1: 0}.\n"
  with_tool(() => {
    expect run_command("-l text=46", input: notice) == CommandResult {
      stdout: """
        == text: 46 of 46 characters, score 5 ==
        Open Sat 10-1 at Hall (rear), Elm St. Get $10.
        -- left out --
          line 1: "10am to 1pm" became "10-1"
          line 1: "Grace Hall" became "Hall"
          line 1: "rear door" became "rear"
          line 1: "40 Elm St" became "Elm St"
          line 1: "0.00" became "0"

        """,
    }
  })
}

const edges = ["", " ", "\n", ",", ", ", " ,", ". ", " (", ")", " - ", "\"", " \""]

test "white space that starts a later wording is printed just as a first wording's is" {
  space = each("", " ", "  ", "\t", "\n", "\\\n ")
  wording = each("10", "Sat", ", Sat", ".", ".5", "\"$5\"", "[1: b] c", "\{1:  10}")
  for before in edges.map(edge => "9{edge}") + ["", "9[1: a]", "9, [1: a]", "9\{1: a }"] {
    id = before.count("1:")
    first = parse("{before}\{1: {space}{wording}} end")
    later = parse("{before}\{1: ( | 1: {space}{wording}} end")
    var selection = Map.of_pairs([(PhraseId(id), Size(0))])
    if before.has('{') { selection[0] = 0 }
    if wording.has('{') { selection[id + 1] = 0 }
    expected = render(first, "text", selection).text
    selection[id] = 1
    expect render(later, "text", selection).text == expected
  }
}

// The typist below seldom puts punctuation at both ends of a phrase, so this tries every pair of
// edges.
test "leaving out a word never joins the two that were typed around it" {
  pairs = edges.flat_map(left => edges.map(right => (left, right)))
  spaced = pairs.filter(((left, right)) => "{left}{right}".bytes.any(byte => byte.is_space()))
  (before, start) = each(spaced)
  for (end, after) in spaced {
    expect not without_phrases("w{before}[1: {start}w{end}]{after}w").contains("ww")
  }
}

table Key       | text: Str {
  word          | "w"
  space         | " "
  new_line      | "\n"
  comma         | ","
  period        | "."
  bracket       | "("
  quote         | "\""
  open_optional | "[1: "
  open_required | "\{1: "
  close         | ""
}

const deepest_nesting = 499  // Any deeper, and the notice is refused.

type OpenPhrase { closer: Text, has_word: Bool = false }

// Types a notice in which every word is "w", and white space comes between each word and the next.
// Brackets and punctuation fall anywhere. A key that would break that, or the markup, is skipped.
type Typist { source: Text = "", open: List<OpenPhrase> = [], needs_space: Bool = false }

fn Typist.press(edit self, key: Key) {
  match key {
    :word => if not @needs_space {
      @source.add(key.text)
      @needs_space = true
      if edit @open.last() is some(phrase) { phrase.has_word = true }
    }
    :space | :new_line => {
      @source.add(key.text)
      @needs_space = false
    }
    :comma | :period | :bracket | :quote => @source.add(key.text)
    :open_optional | :open_required => if @open.size < deepest_nesting {
      @source.add(key.text)
      @open.push(OpenPhrase { closer: if key is :open_optional { "]" } else { "}" } })
    }
    :close => if @open.last() is some(phrase) and phrase.has_word {
      @source.add(phrase.closer)
      _ = @open.pop()
    }
  }
}

fn source_from(keys: [Key]) -> Text {
  var typist = Typist {}
  for key in keys { typist.press(key) }
  while not typist.open.is_empty() {
    for key in [Key.space, :word, :close] { typist.press(key) }
  }

  typist.source + " w"
}

test "words typed with white space between them never run together" (keys: List<Key>, kept: u64) {
  marked = parse(source_from(keys))
  var selection = Selection()
  for id in 0..64 {
    if (kept >> id) & 1 == 1 { selection[id] = 0 }
  }

  expect not render(marked, "text", selection).text.contains("ww")
}
