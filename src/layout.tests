expect Layout.as_typed.apply("a,\n\n  b \nc") == "a,\n\n  b \nc"

test "a line break and all the white space around it give one bar" {
  space = each("\n", "\n\n", " \t\n", "\n\t ", " \n \t\n\n  ")
  expect on_one_line("a{space}é{space}c") == "a | é | c"
}

test "after a comma they give one space" {
  space = each("\n", "\n\n", " \t\n", "\n\t ", " \n \t\n\n  ")
  expect on_one_line("a,{space}b ,{space}c{space}d") == "a, b , c | d"
}

test "only a comma at the end of the line stands in for the bar" {
  expect on_one_line("a\n, b") == "a | , b"
  expect on_one_line("a\n,\nb") == "a | , b"
  expect on_one_line("\"a,\"\nb，\nc |\nd") == "\"a,\" | b， | c | | d"
}

test "other spaces are printed as they were" {
  expect on_one_line("") == ""
  expect on_one_line("a  b\t, c\nd \t e") == "a  b\t, c | d \t e"
  expect on_one_line("a\u{a0}b\nc") == "a\u{a0}b | c"
}
