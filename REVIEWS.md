# Reviews

## 2027-01-07, at c3d8d81
**No bug found.** Each case under "For the owner to decide" does what README.md or NOTES.md says, but
could hurt a user. All were seen in the built program.

### What was tried
- About 110 notices by hand, most at full length and at their shortest, and most again with
  `--one-line`: omissions beside commas, periods, quotes, numbers and line breaks, escapes, CR LF,
  Unicode spaces, odd headings, the largest score, and nesting 499 and 500 deep.
- 20,000 random notices with needs and channel marks, a quarter of them damaged, with and without
  `--one-line`. A third were refused. None crashed, each heading gave the true length, no one-line
  version had a line feed, and the other channels' versions didn't change.
- Odd options and channel names. A link, a pipe, a folder, UTF-16, a notice that's cut short or given
  twice, the program's own output as a notice, closed streams and a full disk.
- 300,000 phrases, a million lines, and about 30 notices with far-apart needs, for time and memory.

### For the owner to decide
The likeliest to matter come first.

1. **A misspelled `--limit` drops the opt-out line, with exit code 0.**
   `Food. [9: No ID.] [1 always @text: Reply STOP.]` keeps the opt-out with `-l text=20`. With
   `-l Text=20` it prints `Food. No ID.`, and lists the opt-out as an ordinary cut. A mark may name a
   default channel that the run doesn't print. Should a name that differs only in case or spaces be
   refused?
2. **A space is left before `'s` or a dash.** `St. Mary [1: Magdalene]'s Church` shrinks to
   `St. Mary 's Church`, and `10 [1: a.m.]-1 p.m.` to `10 -1 p.m.` Neither counts as closing
   punctuation. Moving the space inside the bracket doesn't help, but `{2: Mary Magdalene | 1: Mary}'s`
   does. README.md shows neither case. Should the space go?
3. **Pasted white space gets through `--one-line`.** This is NOTES.md's open question. A line that holds
   only a no-break space gives `Free food |   | Sat`, and one after a line's comma gives
   `Sat 10am,  | Hall`. U+2028 is printed as typed, so the banner may still show two lines.
4. **A number or a place can change when a phrase is left out or a space is dropped.**
   - `Room 4[1: (rear)]10am` shrinks to `Room 410am`.
   - `Gate 4[1: , rear door],100 bags` shrinks to `Gate 4,100 bags`.
   - `Walk [1: about ].[2: 5] mi` prints `Walk about.5 mi`.
   - On one line, `We have bread,⏎[1: milk]⏎⏎Grace Hall` shrinks to `We have bread, Grace Hall`, where
     ⏎ is a line break. The comma that's left takes the place of the bar, even across a blank line.
5. **A need is met by any wording of its phrase.** At a limit of 26,
   `Food. [5 #bus: Bus 12 stops here. | 4: Walk in.] [6 needs #bus: It's free.]` gives
   `Food. Walk in. It's free.` NOTES.md says that a name covers all the wordings, but README.md's
   guide to the marks doesn't.
6. **An empty version counts as fitting.** `[1: Free food Sat]` with `-l a=5` exits with 0, so a script
   could send an empty message.
7. **A line of the notice can look like the report's.** README.md says that a version ends at its `--`
   line. A script that goes by that would cut `Free food⏎-- Tri-County Food Bank⏎Sat 10am` before the
   time. The length in the heading is right.
8. **`--one-line` can cost another channel its version.** The ticket says that a channel that isn't
   named gets today's version, and NOTES.md makes an exception near the limit on needs. Take
   `translated_list 16` from test/needs.sh, with 14 notes between its lines, each indented by 30
   spaces. Note i, from 0, is `[S: Note xxx.]`, with a score of 1 + i mod 7 and 3 + i mod 9 x's.
   `-l text=160 -l banner=400` is answered in 29 s. With `--one-line banner` too, it's refused after
   37 s, and the text isn't printed.
9. **A short notice can take minutes.** With 12 translated foods, 60 such notes between the lines take
   21 s, and 200 notes (4 KB in all) take 114 s and 590 MB. 10,000 notes with no needs take 0.5 s.
   README.md warns that such a stretch can be slow, and nothing is printed meanwhile.
10. **Some refusals blame the wrong thing.** `[1 #st.mary: a]`, `[1 #रोटी: a]` and
    `[1 only @text, @flyer: a]` all get "a score is followed by a colon and a space". README.md doesn't
    say which characters a name may have.
