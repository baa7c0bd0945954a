part of mend

// What a Mender's fields say about the pieces that it has been given.
spec fn Mender.reflects(self, typed: Typed) -> Bool {
  (@before_omission is not none) == typed.has_omission
    and @omitted == typed.omitted
    and (if typed.has_omission { @tail.ending is not :maybe_stop })
    and (if typed.omitted != Omission {} { typed.has_omission })
    and (if not typed.has_omission { @gap.bytes == typed.gap })
    and (if not typed.has_margin { @margin_text().is_empty() })
    and (if typed.gap.is_empty() and not typed.has_margin { @holds_nothing() })
    and @tail.ends_in_digit == (typed.last is some(digit) and unicode.is_digit(digit))
    and (if typed.last is some(last) and not spelling.may_open(last) {
      @tail.ending.suits(last)
        and (if not typed.gap.is_empty() or typed.has_margin { not @holds_nothing() })
        and (if has_white_space(typed.gap) {
          has_white_space(@gap.bytes) or has_white_space(@earlier_text())
        })
    })
}

spec fn Mender.margin_text(self) -> [u8] {
  if @margin is some(margin) { margin.bytes } else { [] }
}

spec fn Mender.earlier_text(self) -> [u8] {
  if @before_omission is some(gap) { gap.bytes } else { [] }
}

spec fn Mender.holds_nothing(self) -> Bool {
  @earlier_text().is_empty() and @gap.is_empty() and @margin_text().is_empty()
}

proof fn spells_one_more(text: [u8], gap: [u8], pieces: [Piece], at: Size) {
  require at < pieces.size and spelling.spells_words(text, pieces[..at])
  require if pieces[at] is :words(words) {
    is_fair_gap(gap, since_words(pieces[..at]), spelling.ahead(words))
  } else {
    gap.is_empty()
  }

  claim spelling.spells_words(text + gap + pieces[at].words_or_nothing().bytes, pieces[..at + 1])

  words = pieces[at].words_or_nothing()
  longer = text + gap + words.bytes
  prove longer[..text.size] == text and longer[text.size..longer.size - words.size] == gap
}

proof fn spells_to_the_end(text: [u8], gap: [u8], pieces: [Piece]) {
  require spelling.spells_words(text, pieces),
    is_fair_gap(gap, since_words(pieces), spelling.Ahead {})
  claim spelling.spells(text + gap, pieces)

  prove (text + gap)[..text.size] == text and (text + gap)[text.size..] == gap
}
