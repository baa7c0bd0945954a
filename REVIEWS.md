# Reviews

## 2027-01-07, at c3d8d81
**No bug found.** Each case under "For the owner to decide" does what README.md or NOTES.md says, but
could hurt a user. All were seen in the built program.

### What was tried
- About 110 notices by hand, most at full length and at their shortest, and most again with
  `--one-line`: omissions beside commas, periods, quotes, numbers and line breaks, escapes, CR LF,
  Unicode spaces, odd headings, the largest score, and nesting 499 and 500 deep.
- 20,000 random notices with needs and channel marks, a quarter of them damaged, with and without
  `--one-line`. A third were refused. None crashed, each heading gave the true length, no one-line
  version had a line feed, and the other channels' versions didn't change.
- Odd options and channel names. A link, a pipe, a folder, UTF-16, a notice that's cut short or given
  twice, the program's own output as a notice, closed streams and a full disk.
- 300,000 phrases, a million lines, and about 30 notices with far-apart needs, for time and memory.

### For the owner to decide
The likeliest to matter come first.

1. **A misspelled `--limit` drops the opt-out line, with exit code 0.**
   `Food. [9: No ID.] [1 always @text: Reply STOP.]` keeps the opt-out with `-l text=20`. With
   `-l Text=20` it prints `Food. No ID.`, and lists the opt-out as an ordinary cut. A mark may name a
   default channel that the run doesn't print. Should a name that differs only in case or spaces be
   refused?
2. **A space is left before `'s` or a dash.** `St. Mary [1: Magdalene]'s Church` shrinks to
   `St. Mary 's Church`, and `10 [1: a.m.]-1 p.m.` to `10 -1 p.m.` Neither counts as closing
   punctuation. Moving the space inside the bracket doesn't help, but `{2: Mary Magdalene | 1: Mary}'s`
   does. README.md shows neither case. Should the space go?
3. **Pasted white space gets through `--one-line`.** This is NOTES.md's open question. A line that holds
   only a no-break space gives `Free food |   | Sat`, and one after a line's comma gives
   `Sat 10am,  | Hall`. U+2028 is printed as typed, so the banner may still show two lines.
4. **A number or a place can change when a phrase is left out or a space is dropped.**
   - `Room 4[1: (rear)]10am` shrinks to `Room 410am`.
   - `Gate 4[1: , rear door],100 bags` shrinks to `Gate 4,100 bags`.
   - `Walk [1: about ].[2: 5] mi` prints `Walk about.5 mi`.
   - On one line, `We have bread,⏎[1: milk]⏎⏎Grace Hall` shrinks to `We have bread, Grace Hall`, where
     ⏎ is a line break. The comma that's left takes the place of the bar, even across a blank line.
5. **A need is met by any wording of its phrase.** At a limit of 26,
   `Food. [5 #bus: Bus 12 stops here. | 4: Walk in.] [6 needs #bus: It's free.]` gives
   `Food. Walk in. It's free.` NOTES.md says that a name covers all the wordings, but README.md's
   guide to the marks doesn't.
6. **An empty version counts as fitting.** `[1: Free food Sat]` with `-l a=5` exits with 0, so a script
   could send an empty message.
7. **A line of the notice can look like the report's.** README.md says that a version ends at its `--`
   line. A script that goes by that would cut `Free food⏎-- Tri-County Food Bank⏎Sat 10am` before the
   time. The length in the heading is right.
8. **`--one-line` can cost another channel its version.** The ticket says that a channel that isn't
   named gets today's version, and NOTES.md makes an exception near the limit on needs. Take
   `translated_list 16` from test/needs.sh, with 14 notes between its lines, each indented by 30
   spaces. Note i, from 0, is `[S: Note xxx.]`, with a score of 1 + i mod 7 and 3 + i mod 9 x's.
   `-l text=160 -l banner=400` is answered in 29 s. With `--one-line banner` too, it's refused after
   37 s, and the text isn't printed.
9. **A short notice can take minutes.** With 12 translated foods, 60 such notes between the lines take
   21 s, and 200 notes (4 KB in all) take 114 s and 590 MB. 10,000 notes with no needs take 0.5 s.
   README.md warns that such a stretch can be slow, and nothing is printed meanwhile.
10. **Some refusals blame the wrong thing.** `[1 #st.mary: a]`, `[1 #रोटी: a]` and
    `[1 only @text, @flyer: a]` all get "a score is followed by a colon and a space". README.md doesn't
    say which characters a name may have.

## 2027-01-07, at 79b6457 (a second look)
**Two bugs found,** both in mending beside a closing quote or bracket. Each garbles the punctuation and
exits with 0. Neither loses a word or gives a false length. All below was seen in the built program.

### Bugs
**1. Mending puts a space inside a closing quote, and can then lose the space after it.** This takes a
quotation whose last phrase is left out, with the comma inside the quotes, as is usual in the US.

| Notice | Limit | It prints | Right |
|-|-|-|-|
| `Ask for "Fresh Start [1: Pantry],"[9:  and] sign in.` | 38 | `Ask for "Fresh Start, "and sign in.` | `Ask for "Fresh Start," and sign in.` |
| `Ask for "Fresh Start [1: Pantry]," then sign in.` | 40 | `Ask for "Fresh Start, " then sign in.` | `Ask for "Fresh Start," then sign in.` |

- In the first, the space that was typed before `and` is gone, and the quote seems to open on the wrong
  word. README.md says that such a space stays, unless it follows an *opening* quote. This one closes,
  and the full version prints it that way.
- In the second, no space was typed between the comma and the quote. NOTES.md's rule allows this one to
  the letter, since the quote doesn't come "straight after" the phrase, but no owner would want it.
  At a limit of 36, where the right version fits, the program says TOO LONG and exits with 1.
- Curly quotes get the stray space too: `“Fresh Start, ” then`.

**2. A comma is moved up to a sentence that ends inside a bracket or a quote.**

| Notice | Limit | It prints | Right |
|-|-|-|-|
| `Use Grace Hall. (The front door is shut.) [1: If you can], bring a bag.` | 60 | `Use Grace Hall. (The front door is shut.), bring a bag.` | `Use Grace Hall. (The front door is shut.) bring a bag.` |
| `Our motto is “All are welcome!” [1: As always], no ID is needed.` | 55 | `Our motto is “All are welcome!”, no ID is needed.` | `Our motto is “All are welcome!” no ID is needed.` |

- NOTES.md says that a comma from after the omission isn't moved up to a sentence's end. By README.md's
  rule this period ends one, since the phrase starts with a capital. Without the parentheses, the comma goes.
- At a limit of 54, where the first's right version fits, the program says TOO LONG and exits with 1.
- Straight quotes do the same. `Sat (10 a.m.) [1: sharp], Grace Hall` keeps its comma, and that's right.

### What was tried
- About 150 notices by hand: punctuation on either side of a quote or bracket, emoji, emoticons, prices,
  links, later wordings beside numbers, invisible characters, and text that looks like a heading.
- 3,000 random notices of ordinary sentences, half with CR LF, in 18,000 shortened versions. Each full
  version was as typed, and each left-out list had the right words and line numbers. A search of the
  versions for stray spaces and commas turned up the two bugs, case 13, and nothing else.
- Input, output and a named pipe that stall for 100 s or more, non-blocking pipes, a character split
  between writes, a terminal, signals while reading and searching, and about 35 odd command lines.
- About 25 large or costly notices: 300,000 required phrases, 10,000 wordings in one phrase, 30,000 needs
  on one phrase, 2,000 channels, and the largest limit. README.md's figures for lists of 16 and 17 hold.

### For the owner to decide
These follow README.md or NOTES.md, but could hurt a user. They go on from the first review's ten.

11. **A shorter wording can join two numbers.** `Open Jan 9{2: , 10am to 1pm | 1:  10-1}` shrinks to
    `Open Jan 910-1`, with exit code 0. The extra space that works in a first wording is padding in a later
    one, and a space before the bracket would come before the comma. Should it stay between two numbers?
12. **An apostrophe that starts a word can cost a later space.** `Open 'til 5. Ask for [1: the ]'$5 bag'.`
    prints `Ask for the'$5 bag'.` even in full, since `'til` is taken to open a quotation. README.md shows
    this limit only before an optional phrase.
13. **Other commas are stranded,** as the rules on commas allow:
    - `Ask for "Pat," [1: our manager], at the desk.` shrinks to `Ask for "Pat,", at the desk.`
    - `Sat, [1: Jan 9] - Grace Hall` shrinks to `Sat, - Grace Hall`.
    - `Free food! 🍎 [1: As always], no ID is needed.` shrinks to `Free food! 🍎, no ID is needed.`
    - `Open today. [1: tcfb.org has more], call us.` shrinks to `Open today., call us.`
14. **Needs that count as 6 have no limit, and can take gigabytes.** This 1.4 KB notice takes 157 s and
    3.4 GB at the default limits, though it was built for the purpose. Write each of these six times, for N
    from 1 to 6: `[N #sN needs #fN: Site.]`, `[N needs #fN: Early.]`, `[N #bN: Base.]`,
    `[N needs #sN: Late.]` and `[N #fN needs #bN: Foot.]`. Put 40 of case 8's notes before the first `Late.`
15. **A need on a required phrase, which is always met, can get a notice refused.** Take
    examples/saturday.txt and then `translated_list 15`, with `{1 #hall: Grace Hall} {1 #sat: Sat}` between
    the list's lines and `[1: Salón] [1: sáb.]` at the end. That's answered in 3 s. With `needs #hall` and
    `needs #sat` on the last two, which rules out no version, it's refused for too many needs.
