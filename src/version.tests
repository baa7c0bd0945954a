import ./markup

// Phrase 0 holds phrase 1 in its full wording, and phrase 2 in its alternative.
fn cuts_for(chosen: [(Size, Size)]) -> List<Cut> {
  marked = markup.parse("Get [2: fresh\n[1: local] fruit | 1: [1: ripe] pears] today")
  render(marked, "text", Map.of_pairs(chosen)).cuts
}

expect cuts_for([(0, 0), (1, 0)]) == []

test "an omitted phrase is listed once, with all that's nested in it" {
  expect cuts_for([]) == [Cut { line: 1, text: "fresh\nlocal fruit", replacement: none }]
}

test "a nested phrase is listed if its wording appears without it" {
  expect cuts_for([(0, 0)]) == [Cut { line: 2, text: "local", replacement: none }]
}

test "a shortened phrase is listed with what was printed in its place" {
  expect cuts_for([(0, 1)]) == [
    Cut { line: 1, text: "fresh\nlocal fruit", replacement: "pears" },
    Cut { line: 2, text: "ripe", replacement: none },
  ]
}

test "a listed phrase has the spaces that were typed inside its nested brackets" {
  marked = markup.parse("Get[2:  [1: fresh ]fruit[1:  too ], now ]please")
  expect render(marked, "text", Selection()).cuts.map(cut => cut.text) == ["fresh fruit too, now"]
}

test "a phrase isn't for a channel only if its own marks bar every wording" {
  marked = markup.parse(
    "[1 #a only @flyer: a | 1 not @text: b] [1 only @flyer: c | 1: d]"
      + "[1 needs #a: e] [1: \{1 not @text: f}]"
  )
  expect render(marked, "text", Selection()).cuts.map(cut => cut.is_for_channel)
    == [false, true, true, true]
}
