#!/bin/sh
# Gives the built program, $PROGRAM, notices with far too many versions to try one by one.
set -eu

# Any arguments after the limit and the heading are the program's.
expect_heading() {
  limit=$1 heading=$2
  shift 2
  "$PROGRAM" --limit "$limit" "$@" notice > out
  [ "$(head -n 1 out)" = "$heading" ] || { echo "expected '$heading', but got: $(head -n 1 out)"; exit 1; }
}

# Each phrase takes 5 characters with its space, so 100 fit, and 1,000 have the top score.
awk 'BEGIN { printf "Go"; for (i = 0; i < 5000; i++) printf " [%d: food]", 1 + i % 5 }' > notice
expect_heading flyer=505 '== flyer: 502 of 505 characters, score 500 =='
[ "$(sed -n 2p out | tr -d '\n' | wc -c)" -eq 502 ]
[ "$(grep -c '^  line 1: "food"$' out)" -eq 4900 ]

# Each phrase needs the one before it, so only the first 100 can appear.
awk 'BEGIN {
  printf "Go [1 #p0: food]"
  for (i = 1; i < 5000; i++) printf " [%d #p%d needs #p%d: food]", 1 + i, i, i - 1
}' > notice
expect_heading flyer=505 '== flyer: 502 of 505 characters, score 5050 =='

# This is the costly shape: 14 phrases, and after all of them, one that needs each.
awk 'BEGIN {
  printf "Go"
  for (i = 0; i < 14; i++) printf " [1 #p%d: food]", i
  for (i = 0; i < 14; i++) printf " [9 needs #p%d: here]", i
}' > notice
expect_heading text=77 '== text: 77 of 77 characters, score 71 =='

# These are the first notice's phrases, twice as many, with their spaces inside the brackets.
awk 'BEGIN { printf "Go"; for (i = 0; i < 10000; i++) printf "[%d:  food ]", 1 + i % 5 }' > notice
expect_heading flyer=505 '== flyer: 502 of 505 characters, score 500 =='
sed -n 2p out | grep -qE '^Go( food){100}$'

# Of these 10,000, half are for the text, and its last phrase has to stay though it scores least.
awk 'BEGIN {
  printf "Go"
  for (i = 0; i < 5000; i++) printf " [%d not @flyer: food] [9 only @flyer: more]", 1 + i % 5
  print " [1 always @text: STOP]"
}' > notice
expect_heading text=505 '== text: 502 of 505 characters, score 496 =='
sed -n 2p out | grep -qE '^Go( food){99} STOP$'
[ "$(grep -c '^  line 1: "more" (not for text)$' out)" -eq 5000 ]

# On one line, each of these 10,000 indented paragraphs takes 7 characters with its bar, and not 10.
awk 'BEGIN { printf "Go"; for (i = 0; i < 10000; i++) printf "\n\n    [%d: food]", 1 + i % 5 }' > notice
expect_heading banner=600 '== banner: 597 of 600 characters, score 425 ==' --one-line banner
sed -n 2p out | grep -qE '^Go( \| food){85}$'

# These 200,000 lines are all one run of unmarked text.
awk 'BEGIN { for (i = 0; i < 100000; i++) print "bread,\nmilk" }' > notice
expect_heading all=2000000 '== all: 1399997 of 2000000 characters, score 0 ==' --one-line all
[ "$(wc -l < out)" -eq 3 ]
