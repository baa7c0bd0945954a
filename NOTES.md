# Notes

## Open questions
None.

## Rules that must always hold
1. Unmarked text, such as the place and time, is in every version, word for word.
2. A version that's said to fit does fit, exactly as printed. If none fits, we're told how far over
   the shortest one is.
3. A phrase never appears without the phrase it depends on.
4. No other version that fits, and that the channel's marks allow, has a higher score than the one
   we're given. A notice that's too costly is refused, never answered with a guess.
5. Mending changes only white space and commas, and only at an omission or at the ends of a wording or
   the notice. Two words that were typed apart, inside a phrase's brackets or outside, never run
   together in any version, except in these places:
   - White space just before a `|` is always padding.
   - A space in the middle of a left-out phrase goes with it, unless it parts two numbers or the
     phrase is an aside. So `Hall[1: way or porch,]Sat` shrinks to `HallSat`.
   - A space goes from before punctuation that's taken to close, even if a word then follows it. So
     `Walk [1: about ].[2: 5]` prints `Walk about.5`, and so does `Walk [1: about ]{1: .}5`.
   - A space goes from after a bracket or a quote that's taken to open.
6. The list under a version names every phrase that was left out or reworded, and no other.
7. A channel's version never has a wording that isn't for it. It has each phrase that's `always` for
   it, even if that makes it too long, unless the phrase is nested in a wording that isn't printed.
8. A one-line version has no line break of any kind in it, and changes no other channel's version.

## Other rules
### Reading a notice
- A notice is refused if it's empty, if it has a control character other than a tab or a line break,
  or if its phrases nest 500 deep.
- Each wording has to print something whenever it's chosen, so `[5: [1: a] [1: b]]` is refused.
- A wording's heading is its score, name, needs and marks. Outside one, `#` and `@` are ordinary text.
- A line break or a tab can stand for the space after a heading's colon, and is then kept.
- A phrase may need a later one, and two may need each other.
- A byte-order mark, and white space at the notice's ends, are dropped. CR LF, U+2028 and U+2029 are
  each read as one ordinary line break, and count in line numbers.
- A no-break space, or any other Unicode space, is read as a plain one in a heading, or if only white
  space and commas lie between it and a heading, one of `[ ] { } | \`, a line break or an end of the
  notice. Elsewhere it's printed as typed. A zero-width space (U+200B) isn't a space.

### Marks and channels
- A channel's name in a mark is spelled like a phrase's, so `--limit 'big sign=70'` can't be named in
  one. A mark may name a default channel that the run doesn't print, or name a channel twice.
- A mark is refused if it has no channel, is repeated or is out of order, and so is a wording with both
  `only` and `not`. The message gives the line of the word or name that's wrong, even in a wording that
  no channel of this run would print.
- A slip is a `--limit` name that no mark has, but that differs from one only in capitals (A to Z) or
  in any kind of space at its ends. It's refused even if another `--limit` has the mark's spelling. The
  message for a mark's unknown channel also gives the first slip for it.
- An optional phrase with no wording for a channel is left out there, and so is whatever needs it. If a
  required or `always` phrase has none, the wording around it can't be used there. That's refused only
  if it leaves a channel of this run with no version.
- For mending, and for whether a wording prints something, an `always` phrase counts as optional. In
  every channel, a phrase's "first wording" is the first that's typed.
- Only the first problem is reported. An unknown name after `--one-line` comes before the notice is
  read, then a mistake in the notice, then a slip, and then too many needs or no version. In a notice
  with marks, those last two are tried a channel at a time, and the message for no version names it.

### The versions and their lists
- If two versions have the same score and length, the choice is arbitrary, but the same notice and
  limits always give the same one.
- The list of what was left out gives each phrase's line in the notice, and its first wording in full.
- A phrase that's left out for what it needs, or for a phrase that's nested in it, isn't listed as
  `(not for …)`.
- On one line, only a `,` that mending leaves takes the place of a bar, and it does so even across a
  blank line. A line that ends in `,"`, `，` or a typed `\|` still gets a bar, and so does a line before
  one that starts with a comma.

### White space inside brackets
- White space just before a closing bracket is read as if it stood after it. White space that starts
  the first wording, beyond the colon's one space, is read as if it stood before the opening bracket.
  So it moves on through an outer bracket that it touches, and it's padding if it lands before a `|`.
- Such white space, and any that starts a later wording, is dropped as padding where there's white
  space already, at either end of the version, before a comma or closing punctuation, and after an
  opening bracket or quote. White space between a `|` and its score is padding too.
- Where two such runs meet, they give one space, or the line breaks of the run that has more.
- It isn't padding just because there's more on the far side of an omission. The two are mended, so a
  line break that ends a left-out phrase still ends the line.
- It stays before a straight quote, unless that ends a quotation or plainly opens none, as in
  `[1: kids ]' table`.

### Mending
- Padding apart, spaces and commas that touch no omission are printed as written. Those around one
  become one space, with one comma if there was any, except that:
  - None are left at the notice's ends, just inside an opening bracket or quote, or before closing
    punctuation that came straight after the omitted phrase.
  - No white space, not even a line break, is left before a closing quote or bracket if just a comma
    was typed between it and the omitted phrase. A straight quote counts if it ends a quotation or
    plainly opens none, so `say [1: it],"$5"` gives `say, "$5"`.
  - A comma alone gets no space, so `4,[1: 7],9` gives `4,9`.
  - A comma from after the omission isn't moved up to a sentence's end, a colon, a dash or the like.
  - Where there are line breaks, the side that has more keeps them, and the next line keeps its
    indent. A comma ends a line only if it was written at the end of one.
- An aside starts with punctuation and then a space, or has a space in it and punctuation at both ends.
  So `Hall[1: , rear door]Sat` shrinks to `Hall Sat`, and `9[1: :00 to 9:30]am` to `9am`. The space that
  an aside leaves doesn't go after a dash or a colon, or before punctuation other than the start of
  `$5`, `€5`, `£5`, `#5` or `.5`.
- The guess about a sentence's end goes by the left-out phrase's first wording, in full. The last of
  `...` is a period too, but `…` before a closing quote or bracket ends no sentence. Punctuation is
  just inside such a closer if it's printed so, as in `(It's shut. [1: Sorry.])` without its phrase. A
  period that such a phrase shows to be an abbreviation's, as in `(10 a.m. [1: sharp])`, stays one.
- Punctuation isn't closing if a letter or digit is typed straight after it, as in `.5`. The start of a
  required phrase counts, by its first wording in full, unless that has white space to move out. So
  `Walk [1: about ].{2: 50 | 1: 5}` shrinks to `Walk .5`. It counts for a quotation's end and for an
  aside's space too.
- A straight quote, `“`, `‘` or `«` opens a quotation after white space. It also does at the start, and
  after a dash, a colon or an opening bracket or quote, unless it ends a quotation in straight quotes.

### The limit on needs
| The most needs that span one place | The notice is refused if the search's size passes |
|-|-|
| up to 6 | no limit |
| 7 to 16 | 6,000,000, which takes up to about 1 GB |
| 17 or more | 1,000,000 |

- Needs are counted in the order that they start, longest first. One isn't counted if it starts or
  ends at the same phrase as one that's counted at that place, so any number on one phrase count as 1.
- The search's size at a place is the number of partial versions that it holds there, plus the later
  phrases that each group of them has to keep or leave out. README.md's list of 16 reaches about
  600,000, which leaves room for about 20 optional phrases before it, or 10 between its halves.
- Without marks, the limit applies to the largest one-line channel and to the largest of the others.
  With any mark, it applies to each channel at its own length. A phrase's needs then aren't counted in
  a channel that it has no wording for, or that a wording around it isn't for.
- Too many needs are refused even if no version could meet them. The message gives the line where a
  phrase that has one of them opens.
