# Notices That Shrink Themselves

A food bank announces each distribution by text message, on a phone's banner and on a flyer, and each
of those channels has room for a different number of characters. With `shrink`, staff write the notice
once, and say which phrases can be left out or shortened and how much each one matters. For each
channel, `shrink` prints the highest-scoring version that fits, and lists what it left out.

## A first notice
Build the program with `stet release -o out/shrink`. Then give it a notice and some limits:

    $ echo 'Free food {3: this Saturday | 1: Sat} at Grace Hall. [9: No ID needed.] [2: Bring a bag.]' |
        out/shrink --limit flyer=100 --limit text=45
    == flyer: 65 of 100 characters, score 14 ==
    Free food this Saturday at Grace Hall. No ID needed. Bring a bag.
    -- nothing left out --

    == text: 42 of 45 characters, score 10 ==
    Free food Sat at Grace Hall. No ID needed.
    -- left out --
      line 1: "this Saturday" became "Sat"
      line 1: "Bring a bag."

## Marking a notice
A *phrase* is some text in brackets. It has one or more *wordings*, and each starts with a score, a
colon and a space. A score is a whole number from 1 up, and a version's score is the sum of those of
its wordings. Write the full wording first, and give a shorter one a lower score.

| Write | It means |
|-|-|
| `at Grace Hall` | Unmarked text is in every version. |
| `[3: Bring a bag.]` | A phrase in square brackets is optional. |
| `{3: Saturday \| 1: Sat}` | A phrase in braces is required, so exactly one of its wordings appears. |
| `[4: Call 555-0142. \| 3: 555-0142]` | An optional phrase can have a shorter wording too. |
| `[3: [1: fresh] fruit]` | A nested phrase appears only with the wording around it. |
| `[5 #bus: Bus 12 stops here.]` | This phrase has a name. |
| `[6 needs #bus: Rides are free.]` | This phrase never appears without that one. |
| `[2 #home needs #bus #van: …]` | A phrase can have a name and several needs. |

A name can have letters of any alphabet, the digits 0 to 9, `-` and `_`. It can't have a period, a
combining accent or a vowel sign such as Hindi's. A name and needs go on a phrase's first wording and
cover all its wordings, so a need is met by any wording of its phrase, however little that one says.

When a phrase is left out, the spaces, commas and emptied lines around it are mended, and nothing else
is. So put a sentence's period inside its brackets, and both commas of an aside, as in
`The van[1: , run by volunteers,] stops here.` The comma after a list's first item goes inside too, as
in `We have [1: eggs,] milk and tea.`

Line breaks are printed as you type them. A `\` at the end of a line joins it to the next, and a `\`
before one of `[ ] { } | \` prints that character. examples/saturday.txt is a whole notice.

## Running it
`shrink` reads the file that you name, or else standard input. The default channels are text=160,
banner=90 and flyer=600. If you give any `--limit`, or `-l` for short, yours replace them all.

    out/shrink examples/saturday.txt
    out/shrink examples/saturday.txt --limit text=140 --limit sign=70

A length is the number of Unicode code points that are printed, including line breaks. A phone carrier
may count differently. One curly quote or emoji can cut a text message from 160 characters to 70, and
then you have to give the lower limit.

If no version fits a channel, it gets the shortest one, under a heading that says TOO LONG and by how
much. If everything is optional and nothing fits, the version is empty, and that counts as fitting.

| Exit code | It means |
|-|-|
| 0 | Every version fits. |
| 1 | A version is too long. |
| 2 | Nothing is printed, because of a mistake, a channel with no version or too many needs. |
| 3 | The output couldn't be written. |

A version starts on the line after its `==` heading. A notice's own line can start with `--`, so a
script should find the version's end by the length in the heading.

### Saying what belongs in each channel
A *mark* ties a wording to one or more channels. It goes before the colon, after any name and needs.

| Write | It means |
|-|-|
| `[2 only @flyer: See map below.]` | This wording, with all that's nested in it, is for the flyer alone. |
| `[2 not @banner @text: Bring a bag.]` | This wording is for every channel but these two. |
| `[1 always @flyer: All are welcome.]` | This optional phrase can't be left out of the flyer. |
| `[1 only @text always @text: Reply STOP.]` | This is in every text message, however tight, and in nothing else. |

Any wording can have `only` or `not`. `always` goes last, on an optional phrase's first wording, and
any wording that's for the channel satisfies it. A nested phrase still goes with the wording around it,
so put an opt-out line outside any other phrase.

A mark can name text, banner, flyer or a channel that `--limit` gives, exactly as it's spelled. A limit
called `Text` is refused as a slip for `@text`, but only slips in capitals and spaces are caught. With
`--limit txt=160`, the marks for `@text` don't apply, so the opt-out line can go.

### Printing a channel on one line
`--one-line NAME` prints that channel's version on one line, as a website's banner needs. NAME has
to be a channel that the run prints, and you can repeat the option for more channels.

    $ printf 'Free food\nSat 10am-1pm\n\n[1: Bring a bag.]\nGrace Hall,\n40 Elm St\n' |
        out/shrink -l banner=60 --one-line banner
    == banner: 48 of 60 characters, score 0 ==
    Free food | Sat 10am-1pm | Grace Hall, 40 Elm St
    -- left out --
      line 4: "Bring a bag."

After mending, ` | ` stands in for each line break and all the white space around it. A line that ends
with a comma gets one space and no bar. Each bar takes three characters of the limit, which is why this
banner has no room for the bag.

## What's proved and what's tested
**These are proved** for any notice that's accepted, and any limits:
- The notice is read as it was typed. No text, phrase, wording, score or mark is lost or made up, and
  each need is tied to the phrase that it names. White space may be moved, dropped or made plain.
- A version is the unmarked text and the chosen wordings, each once, in order and word for word. It has
  every required phrase, and every phrase that's `always` for its channel, unless that's nested in a
  wording that isn't printed. It has no wording that isn't for its channel.
- No phrase appears without the phrases that it needs.
- Each channel gets the highest-scoring version that fits, of those that the marks and needs allow. Of
  two with the same score, it gets the shorter. If none fits, it gets the shortest.
- Mending changes nothing but spaces, tabs, commas and line breaks, and changes those only at an
  omission, at a wording's ends and at the notice's ends.
- Words that were typed apart stay apart. The proof leaves out a space that's just before a `|` or in
  the middle of a left-out phrase, and one that's straight after an opening bracket or a quote. It also
  leaves out one before a quote, a closing bracket or one of `. ! ? : ; …`, unless a letter or digit
  is typed straight after that. One that starts an optional phrase doesn't count.
- Just the channels that `--one-line` names are put on one line. Their mended text gets a bar or a space
  for its line breaks, and no other change.
- No version is printed if `--one-line` names a channel that the run doesn't have, or if a channel that
  no mark names looks like one that a mark does.
- A notice is said to have no version only if its marks and needs allow none, and a channel that's
  named for that is the first that has none.
- A notice is never refused for too many needs if they all share one phrase, or if each is on a phrase
  that's at most 6 phrases away.
- The list under a version has a line for each phrase that was left out or reworded, and no other. A
  phrase that's nested in a wording that isn't printed gets no line of its own. A line ends with
  `(not for …)` just when its phrase has no wording for the channel.
- With an exit code of 0 or 1, the output is just the report, unless you asked for `--help`. Each
  heading has the version's true length and score, or its exact excess. The code is 0 just when every
  version fits.

**These are only tested:**
- Which spaces and commas mending leaves is tested, and so are its guesses about asides, quotes, the
  ends of sentences and what punctuation is typed against. "Highest-scoring" and "shortest" are proved
  of the versions as the program mends them.
- Tests check that a correct notice is accepted, that a mistake or a control character is refused, and
  what the messages say. They also check which names look alike, and which pasted spaces become plain.
- The line numbers and the quoted words in the left-out list are tested.
- The rest of the limit on needs is tested. So is which of two equally good versions wins, and that
  `--one-line` doesn't change that for another channel.
- The default limits are tested, and so is reading the options and the file.
- The proofs are about runs that finish, so only tests show that a run ends in time without crashing.

Overflow, some indexes and the split of the text into words and gaps are checked as the program runs,
and a failure would stop it before it prints. The tests compare the whole output with a slow model's on
random notices, and give the built program notices of up to 10,000 phrases. To check it all, run
`stet prove --thorough` and `stet test --thorough --scripts`. `stet prove --list-claims` lists the claims.

## The fine points of mending
NOTES.md has the exact rules. These are the ones that you're likeliest to meet.

- The space beside a phrase can go outside its brackets or inside, as in `Free [1: fresh ]fruit` and
  `Saturday[2:  and Sunday]`, which has a second space after its colon. It stays when the phrase is
  reworded or left out. An extra space that starts a later wording goes with that wording alone, so
  `Jan 9{2: , 10am to 1pm | 1:  10-1}` shrinks to `Jan 9 10-1`.
- Where no space was typed, none is added. `Sat[1: urday]` is one word, and so, unhappily, is
  `Saturday[2: and Sunday]`.
- A period is taken for an abbreviation's if the first phrase that's left out after it starts with a
  comma, or if that phrase's first letter or digit is a lowercase letter. So `10 a.m. [1: sharp], Hall`
  keeps its comma. Any other period ends a sentence, so `40 Elm St. [1: Suite 4], Salem` loses its
  comma. Write `40 Elm St.[1: , Suite 4], Salem` to keep it.
- The same guess is made after `.`, `!` or `?` inside a closing quote or bracket, as in `(no ID!)`.

Mending has these known limits:
- `St. Mary [1: Magdalene]'s` and `10 [1: a.m.]-1` leave a space before the `'s` or the dash. Two
  wordings get round that, as in `St. {2: Mary Magdalene | 1: Mary}'s`.
- `Room 4[1: (rear)]10am` and `Gate 4[1: , rear door],100` join two numbers. So keep a space outside
  the brackets where two numbers could meet.
- A comma can be stranded before a dash, as in `Sat, [1: Jan 9] - Hall`, or after an emoji or `,"`.
- A straight apostrophe, as in `'til` or `Kids'`, can be taken for a quote and misplace a later space.
  `'Kids' Start [1: Pantry],'` shrinks to `'Kids' Start, '`.
- Only English and Spanish punctuation is mended, and a space can be misplaced beside German quotes. In
  other languages, put the comma inside the brackets, as in `面包，[1: 鸡蛋，]牛奶`.

## Large notices and too many needs
The search is exact, and its time grows with the number of phrases and the largest limit. 10,000
phrases can take a second at a limit of 600, and 15 s at 5,000. One-line channels are searched apart
from the others, and a notice with any mark is searched once for each channel.

A need spans all that lies between its two phrases, and each one that spans the same place can double
the time and memory. Take a list of foods that's followed by a translation, in which each item needs
its original. With 16 items it's answered in about a second, and with 17 it's refused. The cure is to
move each phrase next to the one it needs, as in `[2 #bread: bread] [1 needs #bread: (pan)]`.

Many phrases between far-apart needs can take minutes and gigabytes without being refused. Near the
limit on needs, adding `--one-line`, another optional phrase or even a need on a required phrase can
get a notice refused. NOTES.md gives the exact limit.

## Finding your way in the code
The modules in src/ share out these jobs, and a module's tests are in the .tests file beside it.

| Job | Modules |
|-|-|
| Reading the options | main, channel |
| Reading the notice | pasted, markup and markup/, channel_names, notice |
| Choosing each version | fitting, channel_marks, crowding, search, dependencies |
| Mending it | mend, gaps, punctuation, omissions |
| Printing it | version, layout, report |

transcript.stet says what a typed notice means, and spelling.stet says what mending may do. Those two,
numbering.stet, rival.stet and proofs/ are for the claims. against_model.tests compares the program
with the slow model. The claims' definitions and the model may look like copies of the code, but keep
them apart from it, or one slip would change both.
