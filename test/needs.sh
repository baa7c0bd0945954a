#!/bin/sh
# Gives the built program, $PROGRAM, notices with many needs. Each is answered, or refused quickly.
set -eu

foods='bread:pan eggs:huevos milk:leche rice:arroz beans:frijoles apples:manzanas pears:peras
  onions:cebollas carrots:zanahorias potatoes:papas cheese:queso butter:mantequilla pasta:pasta
  oats:avena flour:harina sugar:azúcar oil:aceite tea:té coffee:café soup:sopa tuna:atún
  chicken:pollo corn:maíz peas:chícharos jam:mermelada honey:miel salt:sal nuts:nueces grapes:uvas
  lemons:limones'

# Prints the pattern $2 for each of the first $1 foods, with its SCORE, its FOOD and its COMIDA.
items() {
  echo $foods | awk -v count="$1" -v pattern="$2" '{
    for (i = 1; i <= count; i++) {
      split($i, names, ":")
      item = pattern
      gsub(/SCORE/, 1 + (i - 1) % 5, item); gsub(/FOOD/, names[1], item); gsub(/COMIDA/, names[2], item)
      printf "%s ", item
    }
  }'
}

translated_list() {
  echo "We have $(items "$1" '[SCORE #FOOD: FOOD,]')and more."
  echo "Tenemos $(items "$1" '[SCORE needs #FOOD: COMIDA,]')y más."
}

# The message has to give the line $1. Any other arguments are the program's.
expect_refusal() {
  line=$1
  shift
  code=0
  timeout 5 "$PROGRAM" notice "$@" > out 2> err || code=$?
  [ "$code" = 2 ] || { echo "expected exit code 2, but got $code for: $(cat notice)"; exit 1; }
  [ ! -s out ] || { echo "expected no output, but got: $(cat out)"; exit 1; }
  echo "shrink: line $line: too many needs span the same place." \
    "Move each phrase next to the one it needs" | diff - err
}

translated_list 16 > notice
"$PROGRAM" notice --limit text=281 > out
diff - out <<'END'
== text: 272 of 281 characters, score 91 ==
We have bread, eggs, milk, rice, beans, apples, pears, onions, carrots, potatoes, cheese, butter, pasta, oats, flour, sugar, and more.
Tenemos pan, huevos, leche, arroz, frijoles, peras, cebollas, zanahorias, papas, queso, mantequilla, pasta, avena, harina, azúcar, y más.
-- left out --
  line 2: "manzanas"
END

# This is the same list, moved as the refusal advises.
{
  echo '[9 #bus: Bus 12 stops outside.]'
  echo "$(items 30 '[2 #FOOD needs #bus: FOOD] [1 needs #FOOD: (COMIDA)],')and more."
} > notice
"$PROGRAM" notice --limit flyer=600 > out
diff - out <<END
== flyer: 501 of 600 characters, score 99 ==
Bus 12 stops outside.
$(items 30 'FOOD (COMIDA),')and more.
-- nothing left out --
END

translated_list 30 > notice
expect_refusal 2

# The limit holds for any channels, and wherever the list is in the notice.
expect_refusal 2 --limit watch=1
expect_refusal 2 --limit book=1000000
{ items 30 '[SCORE: We have FOOD.] {2: No ID needed. | 1: No ID.}'; echo; translated_list 30; } > notice
expect_refusal 3
echo "[1: $(translated_list 30) | 1: Food]" > notice
expect_refusal 2

# Each row is another way to tie the items of one line to those of the next, and the line with needs.
while IFS=';' read -r first second line; do
  { items 30 "$first"; echo; items 30 "$second"; } > notice
  expect_refusal "$line"
done <<'END'
[1 needs #FOOD: FOOD];[1 #FOOD: COMIDA];1
[1 #FOOD: FOOD];{1 needs #FOOD: COMIDA};2
[2 #FOOD: FOOD | 1: F];[1: y [1 needs #FOOD: COMIDA]];2
{2: FOOD [1 #FOOD: fresh] | 1: F};[1 needs #FOOD: COMIDA];2
[1 #FOOD: FOOD] [1 #more-FOOD: more];[1 needs #FOOD #more-FOOD: COMIDA];2
END

# These needs share phrases, so they count as 16, but there are 3^16 ways to meet them.
{
  items 16 '[1 #FOOD: FOOD] [1 #more-FOOD: more]'; echo
  items 16 '[1 needs #FOOD: COMIDA]'; items 16 '[1 needs #FOOD #more-FOOD: más]'
} > notice
code=0
timeout 60 "$PROGRAM" notice > out 2> err || code=$?
[ "$code" = 2 ] || { echo "expected exit code 2, but got $code"; exit 1; }

expect_full_version() {
  "$PROGRAM" notice --limit all=1000000 > out
  [ "$(tail -n 1 out)" = '-- nothing left out --' ] || { echo "got: $(cat out)"; exit 1; }
}

# A list of 16 is answered with other phrases around it too.
{
  echo "[2: Food Bank:] Free {4: groceries | 3: food} [3: today]. $(items 16 '[1 #FOOD: FOOD,]')"
  echo "and more. [2: Bring a bag[1: , if you can].] [1: Welcome!] $(items 16 '[1 needs #FOOD: COMIDA]')"
} > notice
expect_full_version

# Far-apart needs cost nothing if they leave little to choose.
{ items 30 '{2 #FOOD: FOOD | 1: F}'; items 30 '[1 needs #FOOD: COMIDA]'; } > notice
expect_full_version

# Needs that are near together, or all on one phrase, are answered at any length.
awk 'BEGIN {
  for (i = 0; i < 1000; i++) printf "[1 #p%d needs #p%d: food] ", i, i < 4 ? i : i - 4
}' > notice
expect_full_version
awk 'BEGIN { printf "[1 #bus: Bus]"; for (i = 0; i < 3000; i++) printf " [1 needs #bus: food]" }' > notice
expect_full_version
awk 'BEGIN { for (i = 0; i < 3000; i++) printf "[1 needs #bus: food] "; print "[1 #bus: Bus]" }' > notice
expect_full_version

# A channel doesn't pay for the needs of phrases that aren't for it, but another channel still does.
expect_first_line_alone() {
  "$PROGRAM" notice --limit text=600 > out
  [ "$(sed -n 2p out)" = "$(items 30 FOOD | sed 's/ $//')" ] || { echo "got: $(cat out)"; exit 1; }
  expect_refusal 2 --limit text=600 --limit flyer=600
}

{ items 30 '[1 #FOOD: FOOD]'; echo; items 30 '[1 needs #FOOD only @flyer: COMIDA]'; } > notice
expect_first_line_alone
{ items 30 '[1 #FOOD: FOOD]'; echo; echo "[1 not @text: Y $(items 30 '[1 needs #FOOD: COMIDA]')]"; } > notice
expect_first_line_alone

# The needs of an `always` phrase count, as a required phrase's do.
{ items 30 '[1 #FOOD: FOOD]'; echo; items 30 '[1 needs #FOOD always @text: COMIDA]'; } > notice
expect_refusal 2 --limit text=600
