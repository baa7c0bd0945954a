// Why the parser reads the same names, needs and marks from a heading as transcript.stet does.
part of markup

proof fn skips_no_colon(text: [u8], count: Int) {
  require 0 <= count <= text.size and not text[..count].has(':')
  claim after_colon(text[count..]) == after_colon(text)
}

spec fn are_recorded(typed_labels: [Label], named: Map<Text, PhraseId>, needs: [Need]) -> Bool {
  opaque

  names = typed_labels.filter(label => not label.is_need)
  typed_labels.filter(label => label.is_need)
      == needs.map(need => Label { phrase: need.phrase, name: need.name.bytes, is_need: true })
    and names == named.entry_list()
      .map(entry => Label { phrase: entry.value, name: entry.key.bytes, is_need: false })
}

// All of a notice's labels: those that have been read, and those that are still to come.
spec fn Parser.labels_at_text(self) -> [Label] { @labels + labels(@unread(), @next_id) }

spec fn Parser.labels_at_delimiter(self) -> [Label] {
  @labels + labels_from_delimiter(@unread(), @next_id)
}

spec fn labels_of(heading: [u8], first_of: PhraseId?) -> [Label] {
  heading_labels(heading, if first_of is some(id) { id } else { transcript.no_phrase }, false)
}

spec fn is_same_heading(a: [u8], b: [u8]) -> Bool {
  after_colon(a) == after_colon(b) and marks_of(a) == marks_of(b) and every phrase: Int {
    heading_labels(a, phrase, false) == heading_labels(b, phrase, false)
      and heading_labels(a, phrase, true) == heading_labels(b, phrase, true)
  }
}

// Anything else is a mistake, which the parser is about to find.
spec fn may_follow_name(text: [u8]) -> Bool {
  text.first() is some('#' | '@' | ':' | 'n' | 'o' | 'a')
}

spec fn is_label(text: [u8], name: [u8], rest: [u8]) -> Bool {
  marks_of(text) == marks_of(rest) and every phrase: Int {
    every is_need: Bool {
      heading_labels(text, phrase, is_need)
        == [Label { phrase, name, is_need }] + heading_labels(rest, phrase, is_need)
    }
  }
}

spec fn is_channel(text: [u8], name: [u8], rest: [u8]) -> Bool {
  every kind: MarkKind {
    channels_of(text, kind) == [TypedMark { kind, channel: name }] + channels_of(rest, kind)
  }
}

// The rest of the heading has no name and no need.
spec fn is_past_labels(text: [u8]) -> Bool {
  every phrase: Int {
    every is_need: Bool { heading_labels(text, phrase, is_need).is_empty() }
  }
}

// Between the two places, the heading has no label and doesn't end.
spec fn skips_no_label(before: [u8], after: [u8]) -> Bool {
  after_colon(after) == after_colon(before) and if is_past_labels(after) { is_past_labels(before) }
}

proof fn skips_plain_bytes(text: [u8], count: Int) {
  require 0 <= count <= text.size
  require every at in 0..count { text[at] is not '#' | ':' }
  claim skips_no_label(text, text[count..])

  if count > 0 { skips_plain_bytes(text[1..], count - 1) }
}

proof fn skips_space_before_channel(text: [u8]) {
  claim every kind: MarkKind {
    channels_of(text.trim_start_chars(white_space), kind) == channels_of(text, kind)
  }

  if text.first() is some(first) and white_space.has(first) {
    skips_space_before_channel(text[1..])
  }
}

proof fn skips_nothing_of_note(text: [u8], count: Int) {
  require 0 <= count <= text.size
  require every at in 0..count { text[at] is not '#' | ':' | 'n' | 'o' | 'a' }
  claim is_same_heading(text[count..], text)

  if count > 0 { skips_nothing_of_note(text[1..], count - 1) }
}

proof fn skips_needs(text: [u8], phrase: PhraseId) {
  require text.starts_with("needs")
  claim heading_labels(text, phrase, false) == heading_labels(text[5..], phrase, true)
  claim after_colon(text[5..]) == after_colon(text)
  claim marks_of(text[5..]) == marks_of(text)
}
