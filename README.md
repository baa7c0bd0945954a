# Notices That Shrink Themselves

`shrink` reads a notice that's marked with optional phrases and shorter wordings. For each channel,
it prints the highest-scoring version that fits the character limit, and lists what was left out.

Build it with `stet release -o out/shrink`, and then:

    out/shrink examples/saturday.txt                  # text=160, banner=90 and flyer=600
    out/shrink examples/saturday.txt --limit text=140 --limit sign=70

With no file, it reads standard input:

    $ echo 'Free food[2: , no ID needed,] on {3: Saturday | 1: Sat}.' | out/shrink -l text=20 -l watch=10
    == text: 17 of 20 characters, score 1 ==
    Free food on Sat.
    -- left out --
      line 1: "no ID needed"
      line 1: "Saturday" became "Sat"

    == watch: TOO LONG. The shortest version is 7 characters over the limit of 10 ==
    Free food on Sat.
    -- left out --
      line 1: "no ID needed"
      line 1: "Saturday" became "Sat"

A version is the lines between its `==` heading and its `--` line, without the last line break.
The exit code is 0 if every version fits, 1 if one is too long, 2 for a mistake in the notice or the
command, for a channel with no version or for too many needs, and 3 if the output couldn't be written.

## Printing a channel on one line
`--one-line NAME` prints that channel's version on one line, as a website's banner needs:

    $ printf 'Free food\nSat 10am-1pm\n\n[1: Bring a bag.]\nGrace Hall,\n40 Elm St\n' |
        out/shrink -l banner=60 -l flyer=600 --one-line banner
    == banner: 48 of 60 characters, score 0 ==
    Free food | Sat 10am-1pm | Grace Hall, 40 Elm St
    -- left out --
      line 4: "Bring a bag."

    == flyer: 58 of 600 characters, score 1 ==
    Free food
    Sat 10am-1pm

    Bring a bag.
    Grace Hall,
    40 Elm St
    -- nothing left out --

- ` | ` stands in for a line break and all the spaces, tabs and line breaks around it, so a blank line
  or an indent gives one bar. After a line that ends with a comma, there's one space and no bar.
- That goes for the line breaks that mending leaves. A line that's left out leaves no extra bar, and
  lines that a `\` joins get none. Other spaces, and the list of what was left out, are as usual.
- The limit applies to the line as it's printed, so a bar takes three characters. That's why the banner
  above has no room for the bag.
- Repeat the option for more channels, before or after `--limit`. NAME has to be a channel that this
  run prints, exactly as it's spelled, or the command exits with 2.

One-line channels are searched apart from the others, so a run with both kinds takes the time of two.

## Marking a notice
| Write | It means |
|-|-|
| `at Grace Hall` | Unmarked text, which is in every version. |
| `[3: Bring a bag.]` | An optional phrase with a score of 3. A higher score is more important. |
| `{3: Saturday \| 1: Sat}` | A required phrase. Exactly one of its wordings appears. |
| `[4: Call 555-0142. \| 3: 555-0142]` | An optional phrase with a shorter wording. |
| `[3: [1: fresh] fruit]` | Nested phrases. The inner one appears only with the wording around it. |
| `[5 #bus: Bus 12 stops here.]` | A phrase with a name. |
| `[6 needs #bus: Rides are free.]` | A phrase that never appears without that one. |
| `[2 #home needs #bus #van: …]` | A phrase with a name and several needs. |
| `[2 only @flyer: See map below.]` | A wording for these channels alone. |
| `[2 not @banner @text: Bring a bag.]` | A wording for every channel but these. |
| `[1 always @flyer: All are welcome.]` | An optional phrase that can't be left out in these channels. |

- A version's score is the sum of the scores of the wordings in it. Give the full wording first, and
  give a shorter one a lower score.
- The space between a phrase and its neighbor can go outside the brackets or inside them. White space
  just before the closing bracket is read as if it stood after it, as in `Free [1: fresh ]fruit`.
  White space that starts the first wording, beyond the one space that follows the colon, is read as
  if it stood before the opening bracket, as in `Saturday[2:  and Sunday]`. Either way it stays when
  the phrase is reworded or left out, and counts toward the limit.
- White space that starts a later wording, beyond the one space after its colon, counts when that
  wording is printed. So `Jan 9{2: , 10am to 1pm | 1:  10-1}` shrinks to `Jan 9 10-1`.
- Such white space is dropped where it's only padding: where there's white space already, at either
  end of the version, before a comma or closing punctuation, and after an opening bracket or quote.
  Two that meet give one. White space just before a `|`, or between it and the score, is always padding.
- Punctuation isn't closing if a letter or digit is typed straight after it, as in `.5`. The same goes
  where it's typed straight against a required phrase whose first wording, in full, starts with a
  letter or digit and has no white space to move out. So `Walk [1: about ].{2: 50 | 1: 5} mi` shrinks
  to `Walk .5 mi`. Before an optional phrase it still closes, so `Walk [1: about ].[2: 5] mi` prints
  `Walk about.5 mi`. Put the period inside the brackets there.
- Where no space was typed, none is added. `Sat[1: urday]` is one word, and so, unhappily, is
  `Saturday[2: and Sunday]`, which prints `Saturdayand Sunday`. A space in the middle of a phrase is
  left out with it, unless that would join two numbers, or the phrase is an aside. An aside starts
  with punctuation and then a space, or has punctuation at both ends. So `Room 4[1: , rear door]10am`
  shrinks to `Room 4 10am`, and `9[1: :00 to 9:30]am` to `9am`.
- Only spaces, commas and emptied lines are mended. Put a sentence's period inside its brackets, and
  both commas of an aside, as in `The van[1: , run by volunteers,] stops here.` The comma after a
  list's first item goes inside too, as in `We have [1: eggs,] milk and tea.`
- Where a left-out phrase is followed straight by a comma and then a closing quote or bracket, no white
  space is left inside that, so `"Fresh Start [1: Pantry]," he said` shrinks to `"Fresh Start," he said`.
- A period is taken for an abbreviation's if the first phrase that's left out after it, with its first
  wording in full, starts with a comma, or its first letter or digit is a lowercase letter. Commas are
  then mended as after any word, so `10 a.m. [1: sharp], Grace Hall` shrinks to `10 a.m., Grace Hall`.
  Any other period ends a sentence, so `40 Elm St. [1: Suite 4], Springfield` loses its comma. Write
  `40 Elm St.[1: , Suite 4], Springfield` to keep it.
- Where `.`, `!` or `?` is followed straight by closing quotes or brackets, the left-out phrase decides in
  the same way. So `(It's shut.) [1: If so], knock` shrinks to `(It's shut.) knock`, and
  `Food (no ID!) [1: for all], tea too` keeps its comma. The rule can guess wrong:
  `Food (no ID!) [1: Sat only], tea too` loses its comma. Write `(no ID!)[1: , Sat only]` to keep it.
- Only English and Spanish punctuation is mended, so `面包，[1: 鸡蛋]，牛奶` shrinks to `面包，，牛奶`.
  In other languages, put the comma inside the brackets, as in `面包，[1: 鸡蛋，]牛奶`.
- Line breaks are printed and counted, unless `--one-line` names the channel. A `\` at the end of a
  line joins it to the next, and a `\` before one of `[ ] { } | \` prints that character.
- CR LF and Unicode's line and paragraph separators (U+2028, U+2029) are each read as one ordinary line
  break, and count in line numbers. A no-break space, or any other Unicode space, is read as a plain one
  if only white space and commas lie between it and a line break.

The search is exact. Its time grows with the number of phrases and with the largest limit, so 10,000
phrases take about a second at a limit of 600, and 15 s at 5,000.

### Saying what belongs in each channel
`only`, `not` and `always` each take one or more channels, written `@name` and spelled like a phrase's
name. A heading's order is score, name, needs, `only` or `not`, and `always`. Outside a heading, `@` is
ordinary text. This opt-out line is in every text message, however tight, and in nothing else:

    $ echo 'Free food. [9: No ID.] [1 only @text always @text: Reply STOP to opt out.]' |
        out/shrink -l text=35 -l banner=35
    == text: 33 of 35 characters, score 1 ==
    Free food. Reply STOP to opt out.
    -- left out --
      line 1: "No ID."

    == banner: 17 of 35 characters, score 9 ==
    Free food. No ID.
    -- left out --
      line 1: "Reply STOP to opt out." (not for banner)

- `only` or `not` can go on any wording, and covers just that wording and what's nested in it, as in
  `{3 only @flyer: Scan the code. | 2: See tcfb.org.}`.
- `always` goes on an optional phrase's first wording, and covers the phrase, in any wording that's
  for the channel. What the phrase needs is required with it. A nested one appears only with the
  wording around it, so put the opt-out line outside any other phrase.
- An optional phrase with no wording for a channel is left out there, and so is whatever needs it.
  A required or `always` phrase never vanishes. If a nested one has no wording for a channel, the
  wording around it can't be used there.
- Each channel gets the best version that its marks and the needs allow. If none fits, it gets the
  shortest that they allow, as TOO LONG. If they allow none, the notice is refused, and the message
  names the first such channel of the run.
- For mending, an `always` phrase still counts as optional, and "first wording" means the first that's
  typed, in every channel.
- A mark can name text, banner, flyer or a channel that `--limit` gives in this run, exactly as it's
  spelled. Any other name is refused. So is a mark that has no channel, is repeated or is out of
  order, a wording with both `only` and `not`, and `always` on a required phrase or a later wording.
- A `--limit` name that no mark names exactly is refused if it differs from a name in a mark only in
  capitals (A to Z) or in spaces at its ends, as `Text` does from `@text`. No other slip is caught. With
  `--limit sms=160` or `--limit txt=160`, the marks for `@text` don't apply, so the opt-out line can go.

A notice with any of these marks is searched once for each channel, so the channels' times add up.

### Too many needs
A need spans all that lies between its two phrases, and each one that spans the same place can double
the time and memory. So in a list of foods that's followed by a translation, in which each item needs
its original, 16 items are answered, in a second and 60 MB. With 17 or more the notice is refused, in
half a second and 100 MB. Move each phrase next to the one it needs, as in
`[2 #bread: bread] [1 needs #bread: (pan)]`.

Without channel marks, the exact limit depends only on the notice and its largest channel. With
`--one-line`, it applies to the largest one-line channel and to the largest of the others:

| The most needs that span one place | The notice is refused if the search's size passes |
|-|-|
| up to 6 | no limit |
| 7 to 16 | 6,000,000, which takes up to about 1 GB |
| 17 or more | 1,000,000 |

- Needs are counted in the order that they start, longest first. One isn't counted if it starts or
  ends at the same phrase as one that's counted at that place, so any number on one phrase count as 1.
- The search's size at a place is the number of partial versions that it holds there, plus the later
  phrases that each group of them has to keep or leave out. The list of 16 reaches about 600,000. Other
  optional phrases multiply that, so it has room for about 20 before it, or 10 between its halves.
- That's a limit at each place. A long or deeply nested stretch between far-apart needs can still be
  slow, and take more memory.
- With `only`, `not` or `always` anywhere in the notice, the limit applies to each channel by itself, at
  its own length, and the notice is refused if any channel of the run passes it. A phrase's needs
  aren't counted in a channel that it has no wording for, or that a wording around it isn't for. So a
  long translation that's `only @flyer` costs the text nothing, but is still refused in a run that has
  the flyer. All other needs count, including those of an `always` phrase.

## How it's checked
**Proved**, for any notice whose marks are accepted and any limits:
- The notice is read as it was typed. No text, phrase, wording, score or channel mark is lost or made
  up. White space inside a bracket moves out, or stays in a later wording, as described above. Each
  `needs` is tied to the phrase it names. A no-break space or the like may become a plain one, and
  U+2028 and U+2029 always become line feeds.
- A version is the unmarked text and the chosen wordings, each once, in order and word for word. Every
  required phrase is in it, unless it's nested in a wording that isn't printed.
- A channel's version never has a wording that isn't for it. A phrase that's `always` for the channel
  is in it, even if that makes it too long, unless it's nested in a wording that isn't printed.
- No version is printed if a channel that no mark names exactly looks like one that a mark does name.
- No phrase appears without the phrases that it needs, though they may be in a shorter wording.
- A notice is said to have no version only if its marks and needs allow none. If a channel is named,
  it's the first of the run that has none.
- A notice is never refused for too many needs if they all share one phrase, or if each is on a phrase
  that's at most 6 phrases away.
- Each channel gets the highest-scoring version that fits, of those that the marks and needs allow. Of
  two with the same score, it gets the shorter. If none fits, it gets the shortest.
- Mending changes nothing but spaces, tabs, commas and line breaks. It leaves those alone too, except
  at an omission, at a wording's ends and at the notice's ends.
- Words that were typed apart stay apart, even by an extra space that starts a later wording. The proof
  leaves out a space in these places:
  - Just before a `|`, in a heading, or in the middle of a phrase that's left out.
  - Straight after an opening bracket or a quote.
  - Straight before a quote, a closing bracket or one of `. ! ? : ; …`, unless a letter or digit is
    typed straight after that mark. One that starts an optional phrase doesn't count.
- Just the channels that `--one-line` names are put on one line. If it names one that the run doesn't
  have, no version is printed.
- A one-line version is the mended text, with a bar or a space for its line breaks as described above,
  and no other change. No line feed is left. Refusing the control characters that could also end a
  line, such as a form feed, is only tested.
- The list under a version has a line for each phrase that was left out or reworded, and no other.
  Phrases that are nested in a wording that isn't printed get no line of their own. A line ends with
  `(not for …)` just when its phrase has no wording for the channel.
- With an exit code of 0 or 1, the output is just the report, unless you asked for `--help`. Each
  version is printed under a heading with its true length and score, or its exact excess. The code is
  0 just when every version fits.

In all of these, a length is the number of Unicode code points that are printed, including any line
breaks and bars. A phone carrier may count differently: one curly quote or emoji can cut a text message
from 160 characters to 70.

**Where the proofs stop.** These are only tested:
- Which spaces and commas mending leaves at an omission, and beside brackets, quotes and periods.
  "Highest-scoring" and "shortest" are proved of the versions as the program mends them.
- Telling that a left-out phrase such as `, rear door` has to leave a space behind.
- Telling whether a sentence has ended at a period, or inside a quote or bracket, and finding the letter
  or digit that's typed after a punctuation mark, as at the start of a required phrase.
- That a no-break space beside a phrase or a line break becomes a plain one, and one elsewhere doesn't.
- The line number and the quoted words in each line of the left-out list.
- That a notice with no mistake is accepted, that one with a mistake is refused, and the messages.
  Mistakes include a misplaced mark, an unknown channel, and a control character.
- Telling that two channels' names look alike.
- The rest of the limit on needs: that a list of 16 is answered, that a costlier notice is refused in
  time, the line in that message, and which needs a channel counts.
- That `--one-line` doesn't change which of two equally good versions another channel gets. Near the
  limit on needs, the option can get the whole notice refused.
- The default limits, and reading `--limit`, `--one-line` and the file. That includes accepting a name
  that the run has, and the message for one that it doesn't.
- That a run ends without crashing. The proofs are about runs that finish, and say nothing of time or
  memory.

**Checked at run time,** which would stop the program before it prints: overflow, some indexes,
that a gap holds only white space and commas when it's read, or mended across a line break, and that a
run of words starts and ends with neither.

Tests compare the whole output with a model that writes out every version of random notices, with line
breaks, brackets, quotes, escapes, commas, channel marks and one-line channels. Others put brackets in
random places to see that words never run together, and give the built program notices of up to 10,000
phrases, or with far-apart needs of many shapes.

The claims are on `markup.parse`, `fitting.fit`, `report.text` and main.stet. transcript.stet says what
a typed notice means, spelling.stet what mending may do, and layout.stet where the bars go.
`stet prove --list-claims` lists them all.
