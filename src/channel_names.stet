// Checks the names in a notice's marks against those of the run's channels. The parser asks about
// each name as it reads it, so that it can give the line, and `fitting.fit` asks about slips once
// all the names are known.
import unicode
import ./channel { Channel }

// No mark names this channel exactly, but one nearly does, and was probably meant for it.
pub data MisspelledChannel { channel: Text, in_mark: Text }

// The names are in the order of the run.
pub fn names_of(channels: [Channel]) -> Set<Text> { Set.of(channels.map(each => each.name)) }

// A mark may name a channel of the run or a default one. Returns the message for any other name.
pub fn mistake_in_mark(name: Str, run: Set<Text>) -> Text? {
  if run.has(name) or channel.defaults.any(each => each.name == name) { return none }

  message = "no channel is named @{name}"
  slip = first_slip(run, in_marks: Set.of(["{name}"])) else return message
  "{message}, but this run has \"{slip.channel}\""
}

pub fn refuse_slips(channels: [Channel], in_marks: Set<Text>) {
  claim succeeds == every target in channels {
    every name in in_marks {
      if looks_like(target.name, name) { in_marks.has(target.name) }
    }
  }

  if first_slip(names_of(channels), in_marks) is some(slip) { fail slip }
}

fn first_slip(run: Set<Text>, in_marks: Set<Text>) -> MisspelledChannel? {
  claim (result is none) == every name in run {
    every in_mark in in_marks {
      if looks_like(name, in_mark) { in_marks.has(name) }
    }
  }

  for name in run {
    if in_marks.has(name) { continue }

    for in_mark in in_marks {
      if looks_like(name, in_mark) { return MisspelledChannel { channel: name, in_mark } }
    }
  }

  none
}

// Returns whether a channel's name differs from one in a mark by no more than a slip of the keys.
pub fn looks_like(name: Str, in_mark: Str) -> Bool {
  unicode.trim(name).bytes.equals_no_case_ascii(in_mark.bytes)
}

expect looks_like(
  each("text", "Text", "tEXT", " text", "Text  ", "text\u{a0}"),
  each("text", "TEXT"),
)

expect not looks_like(each("sms", "texts", "tex", "te xt"), "text")
expect looks_like("NIñO", "niño") and not looks_like("NIÑO", "niño")
