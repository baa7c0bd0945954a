// How a version's lines are printed, once it has been mended.

const white_space = ascii_set(" \t\n")

pub type Layout = as_typed | one_line

pub spec fn Layout.printed(self, text: [u8]) -> [u8] {
  if self is :one_line { with_bars(text) } else { text }
}

// A bar stands in for each line break and all the white space around it, unless the line ends with
// a comma.
spec fn with_bars(text: [u8]) -> [u8] {
  end = text.find('\n') else return text
  line = text[..end].trim_end_chars(white_space)
  joint = if line.last() == ',' { " " } else { " | " }
  line + joint + with_bars(text[end + 1..].trim_start_chars(white_space))
}

pub fn Layout.apply(self, text: Str) -> Text {
  match self {
    :as_typed => text
    :one_line => on_one_line(text)
  }
}

// The search calls this for every draft's context, so a text that's printed as typed isn't copied.
pub fn Layout.length_of(self, text: Str) -> Int {
  match self {
    :as_typed => text.char_count()
    :one_line => on_one_line(text).char_count()
  }
}

fn on_one_line(text: Str) -> Text {
  var joined = "", rest = text
  while rest.find('\n') is some(end) {
    line = rest[..end].trim_end_chars(white_space)
    joined.add(line)
    joined.add(if line.ends_with(",") { " " } else { " | " })
    rest = rest[end..].trim_start_chars(white_space)
  }

  joined + rest
}
