# Notes

## Open questions
None.

## Rules that must always hold
1. Unmarked text, such as the place and time, is in every version, word for word.
2. A version that's said to fit does fit, exactly as printed. If none fits, we're told how far over
   the shortest one is.
3. A phrase never appears without the phrase it depends on.
4. No other version that fits, and that the channel's marks allow, has a higher score than the one
   we're given. A notice that's too costly is refused, never answered with a guess.
5. Mending changes only the spaces and commas beside an omission, and never runs two words together.
6. The list under a version names every phrase that was left out or reworded, and no other.
7. Two words that were typed with a space between them, inside a phrase's brackets or outside, never
   run together in any version. So an extra space that starts a wording keeps its words apart from the
   word before, whichever wording is printed. These are the exceptions:
   - White space just before a `|` is always padding.
   - A space in the middle of a left-out phrase goes with it, unless it parts two numbers or the
     phrase is an aside. So `Hall[1: way or porch,]Sat` shrinks to `HallSat`.
   - A space goes from before punctuation that's taken to close, even if a word then follows it. So
     `Walk [1: about ].[2: 5]` prints `Walk about.5`, and so does `Walk [1: about ]{1: .}5`.
   - A space goes from after a bracket or a quote that's taken to open.
8. A channel's version never has a wording that isn't for it.
9. A phrase that's `always` for a channel is in its version, even one that's too long, unless it's
   nested in a wording that isn't.
10. A one-line version has no line break of any kind in it. Rules 2 and 4 go by its length on that
    line, bars included.
11. Putting one channel on one line changes no other channel's version.

## Other rules
- A character is a Unicode code point, so a line break is one, and so is "é" or a plain emoji.
  Carriers count differently: one curly quote or emoji can cut a text message from 160 characters to
  70. Staff who use them have to give the lower limit.
- The default limits are 160 for text, 90 for banner and 600 for flyer. `--limit` replaces them all.
- Mending touches only white space and commas. A period, a capital letter or an "and" that an
  omission strands is left as it is.
- Only a space is "the one space that follows" a colon. A line break or a tab there is kept.
- A space in the middle of a left-out phrase keeps only two numbers, or an aside's neighbors, apart.
- The comma after a list's first item stays, unless it's inside the brackets. So
  `We have [1: eggs], milk and tea` shrinks to `We have, milk and tea`.
- Only English and Spanish punctuation is mended. The commas of Chinese and Arabic count as words,
  and a space can be misplaced beside German quotes.
- A score is a whole number from 1 up. A colon and a space follow it, so `[10:30 sharp]` is refused.
- Of two versions with the same score, the shorter wins. If they're the same length too, the choice
  is arbitrary, but the same notice and limits always give the same one.
- Each wording has to print something whenever it's chosen, so `[5: [1: a] [1: b]]` is refused.
  An `always` phrase counts as optional for that.
- A name and needs go on a phrase's first wording, and cover all its wordings. A phrase may need a
  later one, and two may need each other. What a required phrase needs is required with it.
- A notice is refused if it's empty, if no version can meet its needs, if it has a control character
  other than a tab or a line break, or if its phrases nest 500 deep.
- Too many needs are refused even if no version could meet them. The message gives the line where a
  phrase that has one of them opens. A list of 16 far-apart needs is refused too, once it's too costly.
- In a notice with `only`, `not` or `always`, the channels are tried in order. The first that has no
  version, or too many needs, decides the message, and no channel's version is printed.
- A mistake in a channel mark is reported at the line of the word or name that's wrong, even in a
  wording that no channel of this run would print. Naming a channel twice in one mark is no mistake.
- A mark may name text, banner or flyer in a run that doesn't print that channel. A `--limit` whose
  name isn't spelled like a phrase's, such as `big sign`, can't be named in a mark.
- A `--limit` name that's a slip for one in a mark is refused even if another `--limit` has the mark's
  spelling. A no-break space or the like at the name's ends counts as a space. Mistakes in the notice
  are reported before it, and needs after.
- The message for a mark's unknown channel also gives any channel of the run that it's a slip for.
- A phrase that's `always` for a channel that none of its wordings is for isn't a mistake in itself.
  It's refused only if that leaves a channel of this run with no version.
- A byte-order mark, and white space at the notice's ends, are dropped.
- A no-break space, or any other Unicode space, is read as a plain one in a heading, or if only white
  space and commas lie between it and a heading, one of `[ ] { } | \`, a line break or an end of the
  notice. Elsewhere it's printed as typed. A zero-width space (U+200B) isn't a space.
- If everything is optional and nothing fits, the version is empty, and that counts as fitting.
- Padding apart, spaces and commas that touch no omission are printed as written. Those around one
  become one space, with one comma if there was any, except that:
  - None are left at the notice's ends, just inside an opening bracket or quote, or before closing
    punctuation that came straight after the omitted phrase.
  - No white space, not even a line break, is left before a closing quote or bracket if just a comma
    was typed between it and the omitted phrase. A straight quote counts if it ends a quotation or
    plainly opens none, so `say [1: it],"$5"` gives `say, "$5"`.
  - No space is added where there was none, so `4,[1: 7],9` gives `4,9`. The space that an aside
    leaves doesn't go after a dash or a colon, or before punctuation other than the start of `$5`,
    `€5`, `£5`, `#5` or `.5`.
  - A comma from after the omission isn't moved up to a sentence's end, a colon, a dash or the like.
    README.md says when a sentence is taken to have ended. The last of `...` is a period too, but `…`
    before a closing quote or bracket ends none. A mark is straight before such a closer if it's printed
    so, as in `(It's shut. [1: Sorry.])` without its phrase. A period that such a phrase shows to be an
    abbreviation's, as in `(10 a.m. [1: sharp])`, stays one.
  - Where there are line breaks, the side that has more keeps them, and the next line keeps its
    indent. A comma ends a line only if it was written at the end of one.
- White space that moves out of a nested phrase is read as if typed there. So it moves on through an
  outer bracket that it touches, and it's padding if it lands just before a `|`.
- Where two runs of white space from inside brackets meet, they give one space, or the line breaks of
  the run that has more. That goes for the starts of a first wording and of the later one that's printed.
- Such white space isn't padding just because there's more on the far side of an omission. The two
  are mended, so a line break that ends a left-out phrase still ends the line.
- Punctuation isn't closing if a letter or digit is typed straight after it, as in `.5`. README.md
  says when the start of a required phrase counts as that. It then counts for a quotation's end and for
  an aside's space too.
- A straight quote, `“`, `‘` or `«` opens a quotation after white space. It also does at the start, and
  after a dash, a colon or an opening bracket or quote, unless it ends a quotation in straight quotes.
- White space from inside a bracket stays before a straight quote, unless that ends a quotation or
  plainly opens none, as in `[1: kids ]' table`.
- The list of what was left out gives each phrase's line in the notice, and its first wording in
  full. Phrases that are nested in that wording aren't listed again.
- A line of that list ends with `(not for …)` only if the phrase's own marks bar all its wordings, and
  not if it's left out for what it needs or for a phrase that's nested in it.
- On one line, a run of spaces, tabs and line breaks that has a line break in it becomes ` | `, or one
  space if it follows a comma. That's done after mending, so a comma that mending removes doesn't count.
- Only `,` takes the place of a bar. A line that ends in `,"`, `，` or a typed `\|` still gets one, and
  so does a line before one that starts with a comma.
- A name after `--one-line` that this run doesn't print is refused before the notice is read. The
  message gives the first such name.
- The limit on too many needs goes by the lengths that are printed. So `--one-line` can change whether
  a notice that's near that limit is refused, and then no channel's version is printed.
