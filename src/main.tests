// The options, the input, the report and the exit codes. `with_tool` runs the real main on a
// simulated machine, for these tests and for those of other modules.
import server/scenarios { CommandResult, run_command, start_command }

pub fn with_tool(scene: fn()) {
  scenarios.run(main, autostart: false, files: [("plain.txt", "Food at noon.\n")], scene)
}

test "there are three channels unless limits are given" with scenarios {
  with_tool(() => {
    expect run_command("plain.txt") == CommandResult {
      stdout: """
        == text: 13 of 160 characters, score 0 ==
        Food at noon.
        -- nothing left out --

        == banner: 13 of 90 characters, score 0 ==
        Food at noon.
        -- nothing left out --

        == flyer: 13 of 600 characters, score 0 ==
        Food at noon.
        -- nothing left out --

        """,
    }
  })
}

test "a notice fits at its exact length in characters, and not at one less" with scenarios {
  with_tool(() => {
    expect run_command("-l a=10 --limit b=9", input: "Café\nat 10\n") == CommandResult {
      exit_code: 1,
      stdout: """
        == a: 10 of 10 characters, score 0 ==
        Café
        at 10
        -- nothing left out --

        == b: TOO LONG. The shortest version is 1 character over the limit of 9 ==
        Café
        at 10
        -- nothing left out --

        """,
    }
  })
}

test "each version is printed with what it leaves out" with scenarios {
  notice = "Free food[2: , no ID\nneeded,] on \{3: Saturday | 1: Sat}."
  with_tool(() => {
    expect run_command("-l text=30 -l banner=17 -l watch=10", input: notice) == CommandResult {
      exit_code: 1,
      stdout: """
        == text: 22 of 30 characters, score 3 ==
        Free food on Saturday.
        -- left out --
          line 1: "no ID needed"

        == banner: 17 of 17 characters, score 1 ==
        Free food on Sat.
        -- left out --
          line 1: "no ID needed"
          line 2: "Saturday" became "Sat"

        == watch: TOO LONG. The shortest version is 7 characters over the limit of 10 ==
        Free food on Sat.
        -- left out --
          line 1: "no ID needed"
          line 2: "Saturday" became "Sat"

        """,
    }
  })
}

test "the help is printed, and nothing else is done" with scenarios {
  with_tool(() => {
    expect run_command("plain.txt --help") == CommandResult {
      stdout: """
        usage: shrink [options] [FILE]
        Prints the most informative version of a notice that fits each channel.
          FILE                the notice, which is read from standard input if there's no FILE
          -l, --limit NAME=N  a channel's limit, in place of text=160, banner=90 and flyer=600 (can be repeated)
          --one-line NAME     print this channel's version on one line, with | for its line breaks (can be repeated)
          -h, --help

        """,
    }
  })
}

test "a bad limit is refused" with scenarios {
  limit = each("a", "a=", "=5", "a=0", "a=-1", "a=x", "a=99999999999999999999")
  with_tool(() => {
    result = run_command("plain.txt --limit {limit}")
    expect result.exit_code == 2 and result.stdout == ""
    expect result.stderr.contains("as in text=160")
  })
}

test "two limits can't have one name" with scenarios {
  with_tool(() => {
    result = run_command("plain.txt -l a=5 -l a=6")
    expect result.exit_code == 2 and result.stderr.contains("two limits have the same name")
  })
}

test "a one-line channel has to be one that this run prints" with scenarios {
  (arguments, name) = each(
    ("--one-line Banner", "Banner"),
    ("-l text=160 --one-line flyer", "flyer"),
    ("--one-line text --one-line niño --one-line other", "niño"),
    ("missing.txt --one-line ban", "ban"),
  )

  with_tool(() => {
    expect run_command(arguments, input: "Free food\nSat 10am\n") == CommandResult {
      exit_code: 2,
      stderr: "shrink: --one-line: this run has no channel named \"{name}\"\n",
    }
  })
}

test "input that can't be read is reported" with scenarios {
  with_tool(() => {
    expect run_command("x")
      == CommandResult { exit_code: 2, stderr: "shrink: \"x\": no such file or folder\n" }
    expect run_command("-", input: [0xff])
      == CommandResult { exit_code: 2, stderr: "shrink: the notice isn't UTF-8 text\n" }
  })
}

test "a mistake in the notice is reported, and no version is printed" with scenarios {
  with_tool(() => {
    expect run_command("", input: "Food\nat [2: noon") == CommandResult {
      exit_code: 2,
      stderr: "shrink: line 2, column 4: this phrase has no closing ]\n",
    }
  })
}

test "lost output is reported, whatever was being printed" with scenarios {
  arguments = each("plain.txt", "plain.txt -l a=1", "--help", "-h", "plain.txt -l a=1 --help")
  with_tool(() => {
    process = start_command(arguments)
    process.close_output()
    expect process.wait_for_exit(1m) == 3
  })
}
