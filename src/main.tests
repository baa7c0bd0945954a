// These tests run the real main on a simulated machine.
import server/scenarios { CommandResult, run_command, start_command, write_file }

pub fn with_tool(scene: fn()) {
  scenarios.run(main, autostart: false, files: [("plain.txt", "Food at noon.\n")], scene)
}

test "there are three channels unless limits are given" with scenarios {
  with_tool(() => {
    expect run_command("plain.txt") == CommandResult {
      stdout: """
        == text: 13 of 160 characters, score 0 ==
        Food at noon.
        -- nothing left out --

        == banner: 13 of 90 characters, score 0 ==
        Food at noon.
        -- nothing left out --

        == flyer: 13 of 600 characters, score 0 ==
        Food at noon.
        -- nothing left out --

        """,
    }
  })
}

test "a notice fits at its exact length in characters, and not at one less" with scenarios {
  with_tool(() => {
    expect run_command("-l a=10 --limit b=9", input: "Café\nat 10\n") == CommandResult {
      exit_code: 1,
      stdout: """
        == a: 10 of 10 characters, score 0 ==
        Café
        at 10
        -- nothing left out --

        == b: TOO LONG. The shortest version is 1 character over the limit of 9 ==
        Café
        at 10
        -- nothing left out --

        """,
    }
  })
}

test "each version is printed with what it leaves out" with scenarios {
  notice = "Free food[2: , no ID\nneeded,] on \{3: Saturday | 1: Sat}."
  with_tool(() => {
    expect run_command("-l text=30 -l banner=17 -l watch=10", input: notice) == CommandResult {
      exit_code: 1,
      stdout: """
        == text: 22 of 30 characters, score 3 ==
        Free food on Saturday.
        -- left out --
          line 1: "no ID needed"

        == banner: 17 of 17 characters, score 1 ==
        Free food on Sat.
        -- left out --
          line 1: "no ID needed"
          line 2: "Saturday" became "Sat"

        == watch: TOO LONG. The shortest version is 7 characters over the limit of 10 ==
        Free food on Sat.
        -- left out --
          line 1: "no ID needed"
          line 2: "Saturday" became "Sat"

        """,
    }
  })
}

test "the comma after an abbreviation stays, and counts" with scenarios {
  notice = "40 Elm St.[1: , rear door], Springfield\n"
  with_tool(() => {
    expect run_command("-l flyer=34 -l text=23 -l watch=22", input: notice) == CommandResult {
      exit_code: 1,
      stdout: """
        == flyer: 34 of 34 characters, score 1 ==
        40 Elm St., rear door, Springfield
        -- nothing left out --

        == text: 23 of 23 characters, score 0 ==
        40 Elm St., Springfield
        -- left out --
          line 1: "rear door"

        == watch: TOO LONG. The shortest version is 1 character over the limit of 22 ==
        40 Elm St., Springfield
        -- left out --
          line 1: "rear door"

        """,
    }
  })
}

test "the first phrase that's left out after a period decides on the comma" with scenarios {
  notice = "Sat 10 a.m. [1: sharp] [2: (doors close at noon)], Grace Hall\n"
  with_tool(() => {
    expect run_command("-l flyer=51 -l text=45 -l banner=29 -l watch=23", input: notice)
      == CommandResult {
        stdout: """
          == flyer: 51 of 51 characters, score 3 ==
          Sat 10 a.m. sharp (doors close at noon), Grace Hall
          -- nothing left out --

          == text: 45 of 45 characters, score 2 ==
          Sat 10 a.m. (doors close at noon), Grace Hall
          -- left out --
            line 1: "sharp"

          == banner: 29 of 29 characters, score 1 ==
          Sat 10 a.m. sharp, Grace Hall
          -- left out --
            line 1: "(doors close at noon)"

          == watch: 23 of 23 characters, score 0 ==
          Sat 10 a.m., Grace Hall
          -- left out --
            line 1: "sharp"
            line 1: "(doors close at noon)"

          """,
      }
  })
}

test "a comma moves up to an abbreviation, but not to a sentence's end" with scenarios {
  notice = "Open today. [1: If you need one], Grace Hall has bags. "
    + "We close at 2 p.m.[2: , Mon to Fri],\nor at noon on Sat.\n"
  with_tool(() => {
    expect run_command("-l flyer=100 -l banner=99 -l text=80", input: notice) == CommandResult {
      stdout: """
        == flyer: 100 of 100 characters, score 3 ==
        Open today. If you need one, Grace Hall has bags. We close at 2 p.m., Mon to Fri,
        or at noon on Sat.
        -- nothing left out --

        == banner: 83 of 99 characters, score 2 ==
        Open today. Grace Hall has bags. We close at 2 p.m., Mon to Fri,
        or at noon on Sat.
        -- left out --
          line 1: "If you need one"

        == text: 71 of 80 characters, score 0 ==
        Open today. Grace Hall has bags. We close at 2 p.m.,
        or at noon on Sat.
        -- left out --
          line 1: "If you need one"
          line 1: "Mon to Fri"

        """,
    }
  })
}

test "a period that's typed against a required number belongs to it" with scenarios {
  notice = "Walk [1: about ].\{2: 50 | 1: 5} mi\n"
  with_tool(() => {
    expect run_command("-l flyer=17 -l text=16 -l watch=10", input: notice) == CommandResult {
      stdout: """
        == flyer: 17 of 17 characters, score 3 ==
        Walk about .50 mi
        -- nothing left out --

        == text: 11 of 16 characters, score 2 ==
        Walk .50 mi
        -- left out --
          line 1: "about"

        == watch: 10 of 10 characters, score 1 ==
        Walk .5 mi
        -- left out --
          line 1: "about"
          line 1: "50" became "5"

        """,
    }
  })
}

test "a quote that's typed against a required word closes nothing" with scenarios {
  notice = "Open 'til 5. Say [1: the word ]'\{3: groceries | 1: food}' at the door.\n"
  with_tool(() => {
    expect run_command("-l flyer=50 -l text=41 -l banner=36", input: notice) == CommandResult {
      stdout: """
        == flyer: 50 of 50 characters, score 4 ==
        Open 'til 5. Say the word 'groceries' at the door.
        -- nothing left out --

        == text: 41 of 41 characters, score 3 ==
        Open 'til 5. Say 'groceries' at the door.
        -- left out --
          line 1: "the word"

        == banner: 36 of 36 characters, score 1 ==
        Open 'til 5. Say 'food' at the door.
        -- left out --
          line 1: "the word"
          line 1: "groceries" became "food"

        """,
    }
  })
}

test "a one-line channel has to be one that this run prints" with scenarios {
  (arguments, name) = each(
    ("--one-line Banner", "Banner"),
    ("-l text=160 --one-line flyer", "flyer"),
    ("--one-line text --one-line niño --one-line other", "niño"),
    ("missing.txt --one-line ban", "ban"),
  )

  with_tool(() => {
    expect run_command(arguments, input: "Free food\nSat 10am\n") == CommandResult {
      exit_code: 2,
      stderr: "shrink: --one-line: this run has no channel named \"{name}\"\n",
    }
  })
}

test "no space gets inside a closing quote after a comma, and the one after it stays"
    with scenarios {
  notice =
    "Ask for \"Fresh Start [1: Pantry],\"[9:  and] sign in.\nSay “Hello [1: there],” then sit.\n"
  with_tool(() => {
    expect run_command("-l flyer=71 -l text=58", input: notice) == CommandResult {
      stdout: """
        == flyer: 71 of 71 characters, score 11 ==
        Ask for "Fresh Start Pantry," and sign in.
        Say “Hello there,” then sit.
        -- nothing left out --

        == text: 58 of 58 characters, score 9 ==
        Ask for "Fresh Start," and sign in.
        Say “Hello,” then sit.
        -- left out --
          line 1: "Pantry"
          line 2: "there"

        """,
    }
  })
}

test "no comma moves up to a sentence that ends inside a bracket or a quote" with scenarios {
  notice = "(The front door is shut.) [1: If you can], bring a bag.\n"
    + "We say \"Welcome!\" [1: As always], no ID.\n"
    + "Sat (10 a.m.) [1: sharp], Grace Hall\nFree food (no ID!) [1: for all], tea too\n"
  with_tool(() => {
    expect run_command("-l text=117", input: notice) == CommandResult {
      stdout: """
        == text: 117 of 117 characters, score 0 ==
        (The front door is shut.) bring a bag.
        We say "Welcome!" no ID.
        Sat (10 a.m.), Grace Hall
        Free food (no ID!), tea too
        -- left out --
          line 1: "If you can"
          line 2: "As always"
          line 3: "sharp"
          line 4: "for all"

        """,
    }
  })
}

test "a phrase that's left out inside a bracket says whether the sentence ended" with scenarios {
  notice = "(It's shut. [1: Sorry.]) [1: If so], knock\nSat (10 a.m. [1: sharp]) [1: Jan 9], Hall\n"
    + "(Soup, tea…) [1: Sat only], all free\n"
  with_tool(() => {
    expect run_command("-l text=61", input: notice) == CommandResult {
      stdout: """
        == text: 61 of 61 characters, score 0 ==
        (It's shut.) knock
        Sat (10 a.m.), Hall
        (Soup, tea…), all free
        -- left out --
          line 1: "Sorry."
          line 1: "If so"
          line 2: "sharp"
          line 2: "Jan 9"
          line 3: "Sat only"

        """,
    }
  })
}

test "a left-out aside leaves a space, and part of a word doesn't" with scenarios {
  notice = "Room 4[1: , rear door]10am, or 9[1: :00 to 9:30]am \{2: Saturday | 2: Sat}\n"
  with_tool(() => {
    expect run_command("-l text=23", input: notice) == CommandResult {
      stdout: """
        == text: 23 of 23 characters, score 2 ==
        Room 4 10am, or 9am Sat
        -- left out --
          line 1: "rear door"
          line 1: ":00 to 9:30"
          line 1: "Saturday" became "Sat"

        """,
    }
  })
}

test "the help is printed, and nothing else is done" with scenarios {
  with_tool(() => {
    expect run_command("plain.txt --help") == CommandResult {
      stdout: """
        usage: shrink [options] [FILE]
        Prints the most informative version of a notice that fits each channel.
          FILE                the notice, which is read from standard input if there's no FILE
          -l, --limit NAME=N  a channel's limit, in place of text=160, banner=90 and flyer=600 (can be repeated)
          --one-line NAME     print this channel's version on one line, with | for its line breaks (can be repeated)
          -h, --help

        """,
    }
  })
}

test "a bad limit is refused" with scenarios {
  limit = each("a", "a=", "=5", "a=0", "a=-1", "a=x", "a=99999999999999999999")
  with_tool(() => {
    result = run_command("plain.txt --limit {limit}")
    expect result.exit_code == 2 and result.stdout == ""
    expect result.stderr.contains("as in text=160")
  })
}

test "two limits can't have one name" with scenarios {
  with_tool(() => {
    result = run_command("plain.txt -l a=5 -l a=6")
    expect result.exit_code == 2 and result.stderr.contains("two limits have the same name")
  })
}

test "input that can't be read is reported" with scenarios {
  with_tool(() => {
    expect run_command("x")
      == CommandResult { exit_code: 2, stderr: "shrink: \"x\": no such file or folder\n" }
    expect run_command("-", input: [0xff])
      == CommandResult { exit_code: 2, stderr: "shrink: the notice isn't UTF-8 text\n" }
  })
}

test "a mistake in the notice is reported, and no version is printed" with scenarios {
  with_tool(() => {
    expect run_command("", input: "Food\nat [2: noon") == CommandResult {
      exit_code: 2,
      stderr: "shrink: line 2, column 4: this phrase has no closing ]\n",
    }
  })
}

test "lost output is reported, whatever was being printed" with scenarios {
  arguments = each("plain.txt", "plain.txt -l a=1", "--help", "-h", "plain.txt -l a=1 --help")
  with_tool(() => {
    process = start_command(arguments)
    process.close_output()
    expect process.wait_for_exit(1m) == 3
  })
}
