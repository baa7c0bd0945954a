// How a version's lines are printed, once it has been mended.

const white_space = ascii_set(" \t\n")

pub type Layout = as_typed | one_line

pub fn Layout.apply(self, text: Str) -> Text {
  match self {
    :as_typed => text
    :one_line => on_one_line(text)
  }
}

fn on_one_line(text: Str) -> Text {
  var joined = "", rest = text
  while rest.find('\n') is some(end) {
    line = rest[..end].trim_end_chars(white_space)
    joined.add(line)
    joined.add(if line.ends_with(",") { " " } else { " | " })
    rest = rest[end..].trim_start_chars(white_space)
  }

  joined + rest
}
