import server/scenarios { CommandResult, run_command, write_file }
import ./channel { Channel }
import ./fitting { NoVersion, fit }
import ./helpers { outcome_at, text_at }
import ./main { with_tool }
import ./markup
import ./model

expect Layout.as_typed.apply("a,\n\n  b \nc") == "a,\n\n  b \nc"

test "a line break and all the white space around it give one bar" {
  space = each("\n", "\n\n", " \t\n", "\n\t ", " \n \t\n\n  ")
  expect on_one_line("a{space}é{space}c") == "a | é | c"
}

test "after a comma they give one space" {
  space = each("\n", "\n\n", " \t\n", "\n\t ", " \n \t\n\n  ")
  expect on_one_line("a,{space}b ,{space}c{space}d") == "a, b , c | d"
}

test "only a comma at the end of the line stands in for the bar" {
  expect on_one_line("a\n, b") == "a | , b"
  expect on_one_line("a\n,\nb") == "a | , b"
  expect on_one_line("\"a,\"\nb，\nc |\nd") == "\"a,\" | b， | c | | d"
}

test "other spaces are printed as they were" {
  expect on_one_line("") == ""
  expect on_one_line("a  b\t, c\nd \t e") == "a  b\t, c | d \t e"
  expect on_one_line("a\u{a0}b\nc") == "a\u{a0}b | c"
}

test "the bars count toward the limit, whether or not the notice has marks" {
  source = "Go\nSat\n[1 {each("#a", "not @text")}: now]"
  expect text_at(source, 14, :one_line) == "Go | Sat | now"
  expect text_at(source, 13, :one_line) == "Go | Sat"
  expect outcome_at(source, 7, :one_line).excess() == 1
}

test "the white space that a bar stands in for leaves room for more" {
  source = "Go \n\n    Sat [1: now]"
  expect text_at(source, 12, :one_line) == "Go | Sat now"
  expect text_at(source, 12) == "Go \n\n    Sat"
}

test "ties and the shortest version go by the length on one line" {
  source = "\{1: a\nb | 1: a, b}"
  limit = each(1, 99)
  expect text_at(source, limit) == "a\nb" and text_at(source, limit, :one_line) == "a, b"
}

test "the comma that mending leaves decides between a bar and a space" {
  expect text_at("bread, [1: fresh eggs]\nBring", 13, :one_line) == "bread | Bring"
  expect text_at("bread [1: fresh eggs],\nmilk", 13, :one_line) == "bread, milk"
  expect text_at("bread[1:  and eggs,]\nmilk", 99, :one_line) == "bread and eggs, milk"
  expect text_at("bread[1:  and eggs,]\nmilk", 13, :one_line) == "bread | milk"
}

test "a line break among the commas at either end is counted too" {
  expect text_at(",\n,a\n, [1: b]\n,", 99, :one_line) == ", ,a | , b | ,"
  expect text_at("a [1: b]\n,", 6, :one_line) == "a"
}

test "needs that can't be met are impossible on one line too" {
  expect outcome_at(
    `{1: [1 #a: a] x | 1: [1 #b: b] y} {1 needs #a #b: z}`,
    99,
    :one_line,
  ) fails NoVersion { channel: none }
}

// The model allows any winner of a tie, so this compares two runs.
test "putting the largest channel on one line changes no other's version" (seed: u64, room: u8) {
  sample = model.sample(seed)
  if sample.readings().is_empty() { return }

  marked = markup.parse(sample.source())
  others = List.filled_by(1 + Int(room) % 90, at => Channel { name: "{at}", limit: at + 1 })
  channels = [Channel { name: "flyer", limit: 600 }] + others
  expect fit(marked, channel.put_on_one_line(channels, ["flyer"]))[1..]
    == fit(marked, channels)[1..]
}

test "only the channel that's named is on one line" with scenarios {
  notice = "Free food\nSat 10am-1pm\n\nGrace Hall, 40 Elm St\n"
  with_tool(() => {
    write_file("notice.txt", notice)
    expect run_command("notice.txt --one-line banner") == CommandResult {
      stdout: """
        == text: 45 of 160 characters, score 0 ==
        Free food
        Sat 10am-1pm

        Grace Hall, 40 Elm St
        -- nothing left out --

        == banner: 48 of 90 characters, score 0 ==
        Free food | Sat 10am-1pm | Grace Hall, 40 Elm St
        -- nothing left out --

        == flyer: 45 of 600 characters, score 0 ==
        Free food
        Sat 10am-1pm

        Grace Hall, 40 Elm St
        -- nothing left out --

        """,
    }
  })
}

test "a bar stands in for a line break and the white space around it" with scenarios {
  notice =
    "Free food  today \n\n\t At Grace Hall, \\\n40 Elm St.\nWe have bread, \n  milk and tea.\n"
  with_tool(() => {
    expect run_command("-l sign=100 --one-line sign", input: notice) == CommandResult {
      stdout: """
        == sign: 75 of 100 characters, score 0 ==
        Free food  today | At Grace Hall, 40 Elm St. | We have bread, milk and tea.
        -- nothing left out --

        """,
    }
  })
}

test "a line that's left out leaves no bar" with scenarios {
  notice = "[1: Tri-County Food Bank invites you and your family]\nFree food\n"
    + "[2: Bring a bag or a box with you if you can.]\nSat 10am\n"
    + "[1: Questions? Call our office on 555-0142.]\n"
  with_tool(() => {
    expect run_command("--one-line banner --limit banner=40", input: notice) == CommandResult {
      stdout: """
        == banner: 20 of 40 characters, score 0 ==
        Free food | Sat 10am
        -- left out --
          line 1: "Tri-County Food Bank invites you and your family"
          line 3: "Bring a bag or a box with you if you can."
          line 5: "Questions? Call our office on 555-0142."

        """,
    }
  })
}

test "the option can be repeated, and covers line breaks inside brackets" with scenarios {
  arguments = "-l a=60 -l b=60 -l c=60 --one-line c --one-line a --one-line c"
  notice = "Free food[2: \nNo ID\nneeded\n]Sat 10am\n"
  with_tool(() => {
    expect run_command(arguments, input: notice) == CommandResult {
      stdout: """
        == a: 37 of 60 characters, score 2 ==
        Free food | No ID | needed | Sat 10am
        -- nothing left out --

        == b: 31 of 60 characters, score 2 ==
        Free food
        No ID
        needed
        Sat 10am
        -- nothing left out --

        == c: 37 of 60 characters, score 2 ==
        Free food | No ID | needed | Sat 10am
        -- nothing left out --

        """,
    }
  })
}

test "the list under a one-line version has no bars" with scenarios {
  notice = "Free food\n\{3: This Saturday, January 9\n"
    + "from ten in the morning until one | 1: Sat 1/9\n10am-1pm}\n[2 only @flyer: See the\n"
    + "map below.]\nGrace Hall\n"
  with_tool(() => {
    expect run_command("-l banner=50 --one-line banner", input: notice) == CommandResult {
      stdout: """
        == banner: 43 of 50 characters, score 1 ==
        Free food | Sat 1/9 | 10am-1pm | Grace Hall
        -- left out --
          line 2: "This Saturday, January 9 from ten in the morning until one" became "Sat 1/9 10am-1pm"
          line 5: "See the map below." (not for banner)

        """,
    }
  })
}

test "a version with no line break is the same on one line" with scenarios {
  notice = "Free food [1: and fresh fruit for all ]on Sat.\n"
  with_tool(() => {
    expect run_command("-l banner=30 --one-line banner", input: notice) == CommandResult {
      stdout: """
        == banner: 17 of 30 characters, score 0 ==
        Free food on Sat.
        -- left out --
          line 1: "and fresh fruit for all"

        """,
    }
  })
}

test "a version that fits as typed can be too long on one line" with scenarios {
  with_tool(() => {
    expect run_command("-l a=18 -l b=18 --one-line b", input: "Free food\r\nSat 10am\r\n")
      == CommandResult {
        exit_code: 1,
        stdout: """
          == a: 18 of 18 characters, score 0 ==
          Free food
          Sat 10am
          -- nothing left out --

          == b: TOO LONG. The shortest version is 2 characters over the limit of 18 ==
          Free food | Sat 10am
          -- nothing left out --

          """,
      }
  })
}
