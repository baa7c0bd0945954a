// What `only`, `not` and `always` do to a channel's version.
import server/scenarios { CommandResult, run_command, write_file }
import ./fitting { NoVersion }
import ./helpers { texts_in }
import ./main { with_tool }

test "a channel gets only the wordings that are for it" {
  source = `Go [2 only @flyer @sign: a] [2 not @text @sign: b] {3 only @flyer: c | 2: d}`
  expect texts_in(source, ["flyer", "sign", "text", "other"])
    == ["Go a b c", "Go a d", "Go d", "Go b d"]
}

test "a mark covers what's nested in its wording, and no other wording" {
  source = "Go [2 only @flyer: a [9 only @text @flyer: b] | 1: c [1: d]]"
  expect texts_in(source, ["flyer", "text"]) == ["Go a b", "Go c d"]
}

test "what needs a phrase that isn't for a channel is left out with it" {
  source = "Go [9 needs #a: x] [1 #a not @text: a] [9 needs #a: y]"
  expect texts_in(source, ["flyer", "text"]) == ["Go x a y", "Go"]
}

test "a wording can't be used where a required phrase in it has no wording" {
  source = `Go {9: at {1 only @flyer: ten} | 1: soon} [9: by {1 not @text: bus}]`
  expect texts_in(source, ["flyer", "text"]) == ["Go at ten by bus", "Go soon"]
}

test "the shortest version is the shortest that's for the channel" {
  expect texts_in(`{2: Saturday | 1 only @text: Sat}`, ["text", "banner"], 2) == ["Sat", "Saturday"]
}

test "a wording that isn't for the channel still decides the mending" {
  expect texts_in("Elm St. [2 only @flyer: rear | 1: Suite 4], Salem", ["text"], 20)
    == ["Elm St., Salem"]
  expect texts_in(`Go{2 only @flyer:  now | 1: soon}`, ["text"]) == ["Go soon"]
}

test "each channel gets what belongs in it, and lists what doesn't" with scenarios {
  notice = "Free \{4: groceries | 3: food} \{3: this Saturday, January 9 | 1: Sat 1/9}, 10am-1pm, "
    + "at Grace Hall, 40 Elm St. \\\n"
    + "[2 only @flyer: See map below.] [9: No ID needed.] \\\n"
    + "[4 only @flyer: Scan the code to sign up. | 3 not @banner: Sign up: tcfb.org/sat.] \\\n"
    + "[5: Bus 12 stops outside.] [1 always @flyer: All are welcome.] \\\n"
    + "[1 only @text always @text: Reply STOP to opt out.]\n"
  with_tool(() => {
    write_file("notice.txt", notice)
    expect run_command("notice.txt") == CommandResult {
      stdout: """
        == text: 158 of 160 characters, score 25 ==
        Free groceries this Saturday, January 9, 10am-1pm, at Grace Hall, 40 Elm St. No ID needed. Sign up: tcfb.org/sat. Bus 12 stops outside. Reply STOP to opt out.
        -- left out --
          line 2: "See map below." (not for text)
          line 3: "Scan the code to sign up." became "Sign up: tcfb.org/sat."
          line 4: "All are welcome."

        == banner: 90 of 90 characters, score 18 ==
        Free food Sat 1/9, 10am-1pm, at Grace Hall, 40 Elm St. No ID needed. Bus 12 stops outside.
        -- left out --
          line 1: "groceries" became "food"
          line 1: "this Saturday, January 9" became "Sat 1/9"
          line 2: "See map below." (not for banner)
          line 3: "Scan the code to sign up." (not for banner)
          line 4: "All are welcome."
          line 5: "Reply STOP to opt out." (not for banner)

        == flyer: 170 of 600 characters, score 28 ==
        Free groceries this Saturday, January 9, 10am-1pm, at Grace Hall, 40 Elm St. See map below. No ID needed. Scan the code to sign up. Bus 12 stops outside. All are welcome.
        -- left out --
          line 5: "Reply STOP to opt out." (not for flyer)

        """,
    }
  })
}

test "needs are met in each channel, and @ is plain text outside a heading" with scenarios {
  notice = "Food Sat. [5 #bus not @banner: Bus 12 stops here.] [6 needs #bus: Rides are free.] "
    + "[1 #van: Van at 9.] [1 needs #van always @text: Ask to board.] [2: Email a@b.org.]\n"
  with_tool(() => {
    expect run_command("-l banner=45 -l text=45", input: notice) == CommandResult {
      stdout: """
        == banner: 34 of 45 characters, score 3 ==
        Food Sat. Van at 9. Email a@b.org.
        -- left out --
          line 1: "Bus 12 stops here." (not for banner)
          line 1: "Rides are free."
          line 1: "Ask to board."

        == text: 33 of 45 characters, score 2 ==
        Food Sat. Van at 9. Ask to board.
        -- left out --
          line 1: "Bus 12 stops here."
          line 1: "Rides are free."
          line 1: "Email a@b.org."

        """,
    }
  })
}

test "nested phrases are chosen and mended for each channel" with scenarios {
  notice = "Come [3: at 10 \{2 only @flyer: (see clock) | 1 only @text: sharp}] "
    + "to Grace Hall[1 not @text: , rear door,] today. [1: We have [1 always @text: halal] "
    + "meat.]\n"
  with_tool(() => {
    expect run_command("-l flyer=80 -l banner=80 -l text=50", input: notice) == CommandResult {
      stdout: """
        == flyer: 75 of 80 characters, score 8 ==
        Come at 10 (see clock) to Grace Hall, rear door, today. We have halal meat.
        -- nothing left out --

        == banner: 57 of 80 characters, score 3 ==
        Come to Grace Hall, rear door, today. We have halal meat.
        -- left out --
          line 1: "at 10 (see clock)"

        == text: 37 of 50 characters, score 4 ==
        Come at 10 sharp to Grace Hall today.
        -- left out --
          line 1: "(see clock)" became "sharp"
          line 1: "rear door" (not for text)
          line 1: "We have halal meat."

        """,
    }
  })
}

test "an `always` phrase stays in its channels, even where nothing fits" {
  source = "Go [9: a] [2 always @text @sign: stop | 1 not @sign: x]"
  expect texts_in(source, ["text", "sign", "flyer"], 4) == ["Go x", "Go stop", "Go a"]
}

test "what an `always` phrase needs is required with it" {
  source = "Go [1 #a: a] [1 needs #a #b always @text: x] [1 #b: b]"
  expect texts_in(source, ["text", "flyer"], 2) == ["Go a x b", "Go"]
}

test "a nested `always` phrase appears only with the wording around it" {
  source = "Go [5: a [1 always @text: b] | 1: c]"
  expect texts_in(source, ["text", "flyer"], 4) == ["Go c", "Go a"]
  expect texts_in(source, ["text"], 2) == ["Go"]
}

test "an `always` phrase with no wording for the channel bars the wording around it" {
  phrase = "[1 only @flyer always @text: b]"
  expect texts_in("Go [5: a {phrase} | 1: c]", ["text", "banner"]) == ["Go c", "Go a"]
  expect texts_in("Go {phrase}", ["banner", "text"]) fails NoVersion { channel: "text" }
}

test "a period still closes before an `always` phrase" {
  expect texts_in("Walk [1: about ].[2 always @text: 5]", ["text"]) == ["Walk about.5"]
}

test "an `always` phrase is kept in any wording that's for the channel" with scenarios {
  notice = "Free food Sat. [9: No ID.] "
    + "[2 always @text @sign: Reply STOP to opt out. | 1 not @sign: STOP to end.]\n"
  with_tool(() => {
    expect run_command("-l text=30 -l sign=30 -l banner=30", input: notice) == CommandResult {
      exit_code: 1,
      stdout: """
        == text: 27 of 30 characters, score 1 ==
        Free food Sat. STOP to end.
        -- left out --
          line 1: "No ID."
          line 1: "Reply STOP to opt out." became "STOP to end."

        == sign: TOO LONG. The shortest version is 7 characters over the limit of 30 ==
        Free food Sat. Reply STOP to opt out.
        -- left out --
          line 1: "No ID."

        == banner: 21 of 30 characters, score 9 ==
        Free food Sat. No ID.
        -- left out --
          line 1: "Reply STOP to opt out."

        """,
    }
  })
}

test "a nested `always` phrase goes with the wording around it" with scenarios {
  notice = "Food Sat. [1: We have [1 always @text @sign: halal] meat.] "
    + "\{3 only @flyer: Scan the code. | 2: See tcfb.org. | 1 only @text: t.co/x}\n"
  with_tool(() => {
    expect run_command("-l text=30 -l sign=22", input: notice) == CommandResult {
      exit_code: 1,
      stdout: """
        == text: 23 of 30 characters, score 2 ==
        Food Sat. See tcfb.org.
        -- left out --
          line 1: "We have halal meat."
          line 1: "Scan the code." became "See tcfb.org."

        == sign: TOO LONG. The shortest version is 1 character over the limit of 22 ==
        Food Sat. See tcfb.org.
        -- left out --
          line 1: "We have halal meat."
          line 1: "Scan the code." became "See tcfb.org."

        """,
    }
  })
}

test "`always` on a required phrase is refused" with scenarios {
  with_tool(() => {
    expect run_command("", input: "Free food\n\{3 always @text: this Saturday | 1: Sat}.\n")
      == CommandResult {
        exit_code: 2,
        stderr: "shrink: line 2, column 4: `always` goes on an optional phrase's first wording\n",
      }
  })
}

test "the first channel that has no version is named" {
  source = each(`{1 only @flyer: a}`, `[1 #a only @flyer: a] {1 needs #a: b}`)
  expect texts_in(source, ["flyer", "text", "banner"]) fails NoVersion { channel: "text" }
  expect texts_in(source, ["flyer"]).size == 1
}

test "impossible needs name a channel if the notice has a mark anywhere" {
  source = `{1: [1 #a: a] x | 1: [1 #b: b] y [1 not @text: c]} {1 needs #a #b: z}`
  expect texts_in(source, ["flyer", "text"]) fails NoVersion { channel: "flyer" }
}

test "a channel with no version is refused, and no other is printed" with scenarios {
  notice = "Free food \{3 only @flyer: this Saturday | 1 only @text: Sat}.\n"
  with_tool(() => {
    expect run_command("", input: notice) == CommandResult {
      exit_code: 2,
      stderr: "shrink: the marks and needs leave no version for banner\n",
    }
  })
}
