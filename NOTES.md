# Notes

## Open questions
- **What is a character?** The spec doesn't say. Here it's a Unicode code point, so a line break is
  one, and so is "é" or a plain emoji. Carriers count differently: one curly quote or emoji can cut
  a text message from 160 characters to 70. Staff who use them have to give the lower limit.
- **What are the limits?** The spec names three channels and no numbers. The defaults are 160 for
  text, 90 for banner and 600 for flyer. The last two are guesses, and `--limit` replaces them all.
- **May mending touch more than spaces and commas?** The spec names only those, and says that
  unmarked text is never cut. So a period, a capital letter or an "and" that an omission strands is
  left as it is, and staff have to put it inside the phrase's brackets.

## Rules that must always hold
1. Unmarked text, such as the place and time, is in every version, word for word.
2. A version that's said to fit does fit, exactly as printed. If none fits, we're told how far over
   the shortest one is.
3. A phrase never appears without the phrase it depends on.
4. No other version that fits has a higher score than the one we're given.
5. Mending changes only the spaces and commas beside an omission, and never runs two words together.
6. The list under a version names all that was left out of it, and nothing that's still there.
