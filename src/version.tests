import ./markup

// Phrase 0 holds phrase 1 in its full wording, and phrase 2 in its alternative.
fn cuts_for(chosen: [(Size, Size)]) -> List<Cut> {
  marked = markup.parse("Get [2: fresh\n[1: local] fruit | 1: [1: ripe] pears] today")
  render(marked, Map.of_pairs(chosen)).cuts
}

expect cuts_for([(0, 0), (1, 0)]) == []

test "an omitted phrase is listed once, with all that's nested in it" {
  expect cuts_for([]) == [Cut { line: 1, text: "fresh\nlocal fruit", replacement: none }]
}

test "a nested phrase is listed if its wording appears without it" {
  expect cuts_for([(0, 0)]) == [Cut { line: 2, text: "local", replacement: none }]
}

test "a shortened phrase is listed with what was printed in its place" {
  expect cuts_for([(0, 1)]) == [
    Cut { line: 1, text: "fresh\nlocal fruit", replacement: "pears" },
    Cut { line: 2, text: "ripe", replacement: none },
  ]
}
