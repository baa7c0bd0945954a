import server/scenarios { CommandResult, run_command }
import ./helpers { texts_in }
import ./main { with_tool }

test "a mark with a misspelled channel is refused" with scenarios {
  with_tool(() => {
    expect run_command("", input: "Free food Sat.\n[2 only @flier: See map below.]\n")
      == CommandResult {
        exit_code: 2,
        stderr: "shrink: line 2, column 9: no channel is named @flier\n",
      }
  })
}

test "a mark that's a slip for a limit's name is refused with both spellings" with scenarios {
  with_tool(() => {
    expect run_command("-l Radio=20", input: "Food. [1 always @radio: Reply STOP.]\n")
      == CommandResult {
        exit_code: 2,
        stderr: "shrink: line 1, column 17: no channel is named @radio, "
          + "but this run has \"Radio\"\n",
      }
  })
}

test "a limit whose name is a slip for one in a mark is refused" with scenarios {
  with_tool(() => {
    expect run_command("-l Text=20", input: "Food. [9: No ID.] [1 always @text: Reply STOP.]\n")
      == CommandResult {
        exit_code: 2,
        stderr: "shrink: this run has a channel named \"Text\", but the notice's marks say @text\n",
      }
  })
}

test "a slip in a channel's name is refused, whatever the mark is and wherever it is" {
  name = each("Text", "TEXT", " text", "Text ")
  source = each(
    "Go [1 always @text: a]",
    "Go [1 only @flyer @text: a]",
    "Go [2: a | 1 not @text: b]",
    "Go [2: a | 1 only @flyer: b [1 not @text: c]]",
  )

  expect texts_in(source, ["text", name]) fails MisspelledChannel { channel: name, in_mark: "text" }
}

test "names that differ only in capitals are two channels if the marks name both" {
  source = "Go [1 only @text: a] [1 only @Text: b]"
  expect texts_in(source, ["text", "Text"]) == ["Go a", "Go b"]
  expect texts_in("Go [1 only @Text: b]", ["Text", "text"]) fails MisspelledChannel { .. }
}

test "a limit is accepted if a mark names it exactly, or none names one like it" with scenarios {
  notice = "Food. [9: No ID.] [1 always @text @Radio: Reply STOP.]\n"
  with_tool(() => {
    expect run_command("-l Radio=20 -l Banner=20 -l sms=20", input: notice) == CommandResult {
      stdout: """
        == Radio: 17 of 20 characters, score 1 ==
        Food. Reply STOP.
        -- left out --
          line 1: "No ID."

        == Banner: 12 of 20 characters, score 9 ==
        Food. No ID.
        -- left out --
          line 1: "Reply STOP."

        == sms: 12 of 20 characters, score 9 ==
        Food. No ID.
        -- left out --
          line 1: "Reply STOP."

        """,
    }
  })
}

test "a mistake in the notice is reported before a slip in a limit's name" with scenarios {
  notice = "Food. [1 always @text: Reply STOP.]\nCome at [10:30 sharp]\n"
  with_tool(() => {
    expect run_command("-l Text=20", input: notice) == CommandResult {
      exit_code: 2,
      stderr: "shrink: line 2, column 10: a score is followed by a colon and a space, "
        + "as in [3: words]\n",
    }
  })
}

test "a slip in a limit's name is reported before a channel with no version" with scenarios {
  notice = "Food \{3 only @flyer: this Saturday | 1 only @text: Sat}.\n"
  with_tool(() => {
    expect run_command("-l banner=90 -l Text=20", input: notice) == CommandResult {
      exit_code: 2,
      stderr: "shrink: this run has a channel named \"Text\", but the notice's marks say @text\n",
    }
  })
}
