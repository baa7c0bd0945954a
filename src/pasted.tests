import random
import server/scenarios { CommandResult, run_command }
import ./helpers { outcome_at, text_at }
import ./main { with_tool }
import ./model

// Word processors and mail programs type these, and they look like any other space.
test "a no-break space beside a phrase is a space" {
  expect text_at("Free[1: \u{a0}fresh\u{a0}]fruit", 10) == "Free fruit"
  expect text_at("Room 4[1: B\u{a0}]10am", 11) == "Room 4 10am"
  expect text_at("bread,\u{a0}[1: eggs],\u{a0}milk", 14) == "bread, milk"
}

test "a no-break space that's away from any phrase is printed as it was typed" {
  expect text_at("At: 10\u{a0}am,\u{a0}Hall [1: B]", 15) == "At: 10\u{a0}am,\u{a0}Hall"
}

const unicode_spaces = "\u{a0}\u{1680}\u{2000}\u{2007}\u{200a}\u{202f}\u{205f}\u{3000}"

test "a pasted space between two words on a line is printed as it was typed" {
  space = each(unicode_spaces.char_list())
  line = "b{space}c,{space}d"
  expect text_at("a\n{line}\u{2028}e", 99, :one_line) == "a | {line} | e"
}

test "a notice shrinks alike, whichever kinds of space it's typed with" (seed: u64) {
  sample = model.sample(seed)
  if sample.readings().is_empty() { return }

  spaces = ["\u{a0}", "\u{2009}", "\u{202f}", "\u{3000}"]
  var rng = random.new(seed), pasted = ""
  for c in sample.source().chars {
    pasted.add(if c == ' ' and rng.below(2) == 0 { spaces[rng.below(spaces.size)] } else { "{c}" })
  }

  limit = 1 + rng.below(90)
  var printed = text_at(pasted, limit)
  for space in spaces { printed = printed.replace(space, " ") }
  expect printed == text_at(sample.source(), limit)
}

test "a byte-order mark and CR LF aren't printed or counted, and escapes are" with scenarios {
  notice = "\u{feff}Meet at \\[Door 2\\] \\| bay \\\{B\\}\r\n[1: Bring a bag.]\r\n"
  with_tool(() => {
    expect run_command("-l flyer=39 -l text=38", input: notice) == CommandResult {
      stdout: """
        == flyer: 39 of 39 characters, score 1 ==
        Meet at [Door 2] | bay \{B}
        Bring a bag.
        -- nothing left out --

        == text: 26 of 38 characters, score 0 ==
        Meet at [Door 2] | bay \{B}
        -- left out --
          line 2: "Bring a bag."

        """,
    }
  })
}

test "a pasted space beside a line break is a plain one, in every channel" with scenarios {
  notice = "Free food\n\u{a0}\nSat 10\u{a0}am,\u{a0}\n\u{3000}Grace Hall\n"
  with_tool(() => {
    expect run_command("-l banner=33 -l flyer=600 --one-line banner", input: notice)
      == CommandResult {
        stdout: "== banner: 33 of 33 characters, score 0 ==\n"
          + "Free food | Sat 10\u{a0}am, Grace Hall\n-- nothing left out --\n\n"
          + "== flyer: 35 of 600 characters, score 0 ==\n"
          + "Free food\n \nSat 10\u{a0}am, \n Grace Hall\n-- nothing left out --\n",
      }
  })
}

test "a line or paragraph separator is a line break, and counts in line numbers" with scenarios {
  notice = "Free food\u{2029}Sat 10am\u{2028}[1: Rear door]\u{2028}Grace Hall\n"
  with_tool(() => {
    expect run_command("-l banner=40 -l flyer=40 --one-line banner", input: notice)
      == CommandResult {
        stdout: """
          == banner: 33 of 40 characters, score 0 ==
          Free food | Sat 10am | Grace Hall
          -- left out --
            line 3: "Rear door"

          == flyer: 39 of 40 characters, score 1 ==
          Free food
          Sat 10am
          Rear door
          Grace Hall
          -- nothing left out --

          """,
      }
  })
}

// Returns whether there's only white space and commas between this place and a line break.
fn is_beside_line_break(text: Str, at: Size) -> Bool {
  between = ascii_set(" \t,")
  text[..at].trim_end_chars(between).ends_with("\n")
    or text[at..].trim_start_chars(between).starts_with("\n")
}

test "pasted line breaks, and pasted spaces beside them, change nothing that's printed" (
  seed: u64,
) {
  sample = model.sample(seed)
  if sample.readings().is_empty() { return }

  source = sample.source()
  breaks = ["\n", "\r\n", "\u{2028}", "\u{2029}"]
  spaces = unicode_spaces.char_list()
  var rng = random.new(seed), pasted = "", at = 0
  for c in source.chars {
    pasted.add(match c {
      '\n' => breaks[rng.below(breaks.size)]
      ' ' if is_beside_line_break(source, at) => "{spaces[rng.below(spaces.size)]}"
      else => "{c}"
    })

    at += c.utf8_size()
  }

  limit = 1 + rng.below(90)
  expect outcome_at(pasted, limit) == outcome_at(source, limit)
  expect outcome_at(pasted, limit, :one_line) == outcome_at(source, limit, :one_line)
}

test "whatever might end a line is refused, or isn't in a one-line version" {
  line_break = each("\n\r\u{b}\u{c}\u{1c}\u{1d}\u{1e}\u{85}\u{2028}\u{2029}".char_list())
  place = each("a_b", "_a_", "a_[1: _b_c_]_d", "a\{1: b | 2: _c_d}", "a\\_b", "a,_,b", "a\r_b")
  outcome = outcome_at(place.replace("_", "{line_break}"), 99, :one_line) catch e {
    expect "{e}".contains("a control character can't be printed")
    return
  }

  expect outcome.version.text.chars.all(c => c is ' '..='~')
}
