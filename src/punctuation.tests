// Which quotes open and which punctuation closes, in whole notices. mend.tests has more, as pieces.
import server/scenarios { CommandResult, run_command }
import ./helpers { text_at }
import ./main { with_tool }
import ./markup
import ./notice { PhraseId }
import ./version { render }

test "a space inside a bracket stays before an opening quote" {
  source = `Get [1: our ]"{2: Harvest Share | 1: Harvest}" box`
  expect text_at(source, 99) == `Get our "Harvest Share" box`
  expect text_at(source, 17) == `Get "Harvest" box`
  expect text_at(`Ask[1:  for ]"$5 off"`, 12) == `Ask "$5 off"`
}

test "a space stays after a closing quote that looks like an opening one" {
  expect text_at("„Tafel“[1:  morgen] um 10", 99) == "„Tafel“ morgen um 10"
  expect text_at(`Say "[9: hello there]"[1:  right] now`, 16) == `Say "" right now`
}

test "no space is left inside a quotation that opens after a dash" {
  expect text_at(`Hall—"[1: fresh] food"`, 12) == `Hall—"food"`
  expect text_at(`Hall—"Free [1: food ]"`, 99) == `Hall—"Free food"`
}

test "no space gets inside a closing quote after a comma, and the one after it stays"
    with scenarios {
  notice =
    "Ask for \"Fresh Start [1: Pantry],\"[9:  and] sign in.\nSay “Hello [1: there],” then sit.\n"
  with_tool(() => {
    expect run_command("-l flyer=71 -l text=58", input: notice) == CommandResult {
      stdout: """
        == flyer: 71 of 71 characters, score 11 ==
        Ask for "Fresh Start Pantry," and sign in.
        Say “Hello there,” then sit.
        -- nothing left out --

        == text: 58 of 58 characters, score 9 ==
        Ask for "Fresh Start," and sign in.
        Say “Hello,” then sit.
        -- left out --
          line 1: "Pantry"
          line 2: "there"

        """,
    }
  })
}

test "a period still closes before an optional phrase, and at the end of a wording" {
  expect text_at(each("Walk [1: about ].[2: 5]", `Walk [1: about ]{1: .}5`), 99) == "Walk about.5"
}

test "a quote that's typed against a required word leaves the quotation open" {
  expect text_at(`Open 'til 5. Say '{1: food }'.`, 99) == "Open 'til 5. Say 'food'."
}

// Returns the versions in which the notice's first phrase is kept and left out.
fn with_and_without_first(source: Str) -> List<Text> {
  marked = markup.parse(source)
  all_kept = Map.of_pairs(List.filled_by(4, id => (PhraseId(id), Size(0))))
  var rest_kept = copy all_kept
  _ = rest_kept.swap_remove(0)
  [render(marked, "text", all_kept).text, render(marked, "text", rest_kept).text]
}

test "punctuation before a required phrase is mended as it is before the same letters" {
  punctuation = each(".!?:;…)”’»\"'(“$-".char_list())
  (word, phrase) = each(
    ("5", `{1: 5 | 1: (}`),
    ("él", `{1: él}`),
    ("Sat", `{1: {1: S}at}`),
    ("50", `{1: [1: 5]0}`),
    ("5", "\\\n\{1: 5}"),
  )

  for start in ["a", "4", `"a 'b`] {
    for first in ["[1: b ]", " [1: b]", "[1: , b,]", ", [1: b\n]", " [1: b] c"] {
      for end in ["", "[1:  c ]{punctuation}."] {
        expect with_and_without_first("{start}{first}{punctuation}{phrase}{end}")
          == with_and_without_first("{start}{first}{punctuation}{word}{end}")
      }
    }
  }
}

test "punctuation still closes before any other phrase" {
  punctuation = each(".!?:;…)”’»".char_list())
  for phrase in ["[1: 5]", ` {1: 5}`, `{1:  5}`, `{1: {1:  5}}`, `{1: (5) | 1: 5}`, `{1: , 5}`] {
    [kept, left_out] =
      with_and_without_first("a [1: b ]{punctuation}{phrase}") else panic("there are two")
    expect kept.starts_with("a b{punctuation}") and left_out.starts_with("a{punctuation}")
  }
}

test "a period that's typed against a required number belongs to it" with scenarios {
  notice = "Walk [1: about ].\{2: 50 | 1: 5} mi\n"
  with_tool(() => {
    expect run_command("-l flyer=17 -l text=16 -l watch=10", input: notice) == CommandResult {
      stdout: """
        == flyer: 17 of 17 characters, score 3 ==
        Walk about .50 mi
        -- nothing left out --

        == text: 11 of 16 characters, score 2 ==
        Walk .50 mi
        -- left out --
          line 1: "about"

        == watch: 10 of 10 characters, score 1 ==
        Walk .5 mi
        -- left out --
          line 1: "about"
          line 1: "50" became "5"

        """,
    }
  })
}

test "a quote that's typed against a required word closes nothing" with scenarios {
  notice = "Open 'til 5. Say [1: the word ]'\{3: groceries | 1: food}' at the door.\n"
  with_tool(() => {
    expect run_command("-l flyer=50 -l text=41 -l banner=36", input: notice) == CommandResult {
      stdout: """
        == flyer: 50 of 50 characters, score 4 ==
        Open 'til 5. Say the word 'groceries' at the door.
        -- nothing left out --

        == text: 41 of 41 characters, score 3 ==
        Open 'til 5. Say 'groceries' at the door.
        -- left out --
          line 1: "the word"

        == banner: 36 of 36 characters, score 1 ==
        Open 'til 5. Say 'food' at the door.
        -- left out --
          line 1: "the word"
          line 1: "groceries" became "food"

        """,
    }
  })
}
