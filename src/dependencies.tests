import server/scenarios { CommandResult, run_command }
import ./helpers { outcome_at, text_at }
import ./main { with_tool }

test "a phrase waits for room for the one it needs, before or after it" {
  expect text_at("Go [1 #bus: by bus] [9 needs #bus: 12]", 11) == "Go by bus"
  expect text_at("Go [1 #bus: by bus] [9 needs #bus: 12]", 8) == "Go"
  expect text_at("Go [9 needs #bus: on a] [1 #bus: city bus]", 10) == "Go"
}

test "any wording of a phrase meets a need, and every wording has its needs" {
  source = "[2 #bus: Bus twelve | 1: Bus] [9 needs #bus: is free | 8: $0]"
  expect text_at(source, 6) == "Bus $0"
  expect text_at(source, 2) == ""
}

test "phrases that need each other appear together or not at all" {
  source = "Go [1 #a needs #b: a] [1 #b needs #a: b]"
  expect text_at(source, 6) == "Go a b" and text_at(source, 5) == "Go"
}

test "what a required phrase needs counts toward the shortest version" {
  expect outcome_at(`[1 #a: aaaa] {1 needs #a: b}`, 2).excess() == 4
}

test "a shorter wording makes room for the phrase that needs it" with scenarios {
  notice = "Food. [5 #bus: Bus 12 stops here. | 4: Bus 12.] [6 needs #bus: It's free.]\n"
  with_tool(() => {
    expect run_command("-l text=24 -l watch=23", input: notice) == CommandResult {
      stdout: """
        == text: 24 of 24 characters, score 10 ==
        Food. Bus 12. It's free.
        -- left out --
          line 1: "Bus 12 stops here." became "Bus 12."

        == watch: 13 of 23 characters, score 4 ==
        Food. Bus 12.
        -- left out --
          line 1: "Bus 12 stops here." became "Bus 12."
          line 1: "It's free."

        """,
    }
  })
}

test "two phrases that need each other can leave an empty version, which fits" with scenarios {
  notice = "[1 #a needs #b: Free food] [1 #b needs #a: on Sat]\n"
  with_tool(() => {
    expect run_command("-l text=16 -l watch=15", input: notice) == CommandResult {
      stdout: """
        == text: 16 of 16 characters, score 2 ==
        Free food on Sat
        -- nothing left out --

        == watch: 0 of 15 characters, score 0 ==

        -- left out --
          line 1: "Free food"
          line 1: "on Sat"

        """,
    }
  })
}

test "needs that no version can meet are reported" with scenarios {
  notice = each(
    `{1: [1 #a: a] x | 1: [1 #b: b] y} {1 needs #a #b: z}`,
    `{1: [1 #a: Bus] stop | 1: [1 #b: Van] stop} {1 needs #a #b: Rides are free.}`,
  )

  with_tool(() => {
    expect run_command("", input: notice) == CommandResult {
      exit_code: 2,
      stderr: "shrink: no version gives every required phrase the phrases it needs\n",
    }
  })
}
