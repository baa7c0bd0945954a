#!/bin/sh
# Gives the built program, $PROGRAM, notices with many needs. Each is answered, or refused quickly.
set -eu

foods='bread:pan eggs:huevos milk:leche rice:arroz beans:frijoles apples:manzanas pears:peras
  onions:cebollas carrots:zanahorias potatoes:papas cheese:queso butter:mantequilla pasta:pasta
  oats:avena flour:harina sugar:azúcar oil:aceite tea:té coffee:café soup:sopa tuna:atún
  chicken:pollo corn:maíz peas:chícharos jam:mermelada honey:miel salt:sal nuts:nueces grapes:uvas
  lemons:limones'

# Prints the pattern $2 for each of the first $1 foods, with its SCORE, its FOOD and its COMIDA.
items() {
  echo $foods | awk -v count="$1" -v pattern="$2" '{
    for (i = 1; i <= count; i++) {
      split($i, names, ":")
      item = pattern
      gsub(/SCORE/, 1 + (i - 1) % 5, item); gsub(/FOOD/, names[1], item); gsub(/COMIDA/, names[2], item)
      printf "%s ", item
    }
  }'
}

translated_list() {
  echo "We have $(items "$1" '[SCORE #FOOD: FOOD,]')and more."
  echo "Tenemos $(items "$1" '[SCORE needs #FOOD: COMIDA,]')y más."
}

# The message has to give the line $1. Any other arguments are the program's.
expect_refusal() {
  line=$1
  shift
  code=0
  timeout 5 "$PROGRAM" notice "$@" > out 2> err || code=$?
  [ "$code" = 2 ] || { echo "expected exit code 2, but got $code for: $(cat notice)"; exit 1; }
  [ ! -s out ] || { echo "expected no output, but got: $(cat out)"; exit 1; }
  echo "shrink: line $line: too many needs span the same place." \
    "Move each phrase next to the one it needs" | diff - err
}

translated_list 16 > notice
"$PROGRAM" notice --limit text=281 > out
diff - out <<'END'
== text: 272 of 281 characters, score 91 ==
We have bread, eggs, milk, rice, beans, apples, pears, onions, carrots, potatoes, cheese, butter, pasta, oats, flour, sugar, and more.
Tenemos pan, huevos, leche, arroz, frijoles, peras, cebollas, zanahorias, papas, queso, mantequilla, pasta, avena, harina, azúcar, y más.
-- left out --
  line 2: "manzanas"
END

# This is the same list, moved as the refusal advises.
{
  echo '[9 #bus: Bus 12 stops outside.]'
  echo "$(items 30 '[2 #FOOD needs #bus: FOOD] [1 needs #FOOD: (COMIDA)],')and more."
} > notice
"$PROGRAM" notice --limit flyer=600 > out
diff - out <<END
== flyer: 501 of 600 characters, score 99 ==
Bus 12 stops outside.
$(items 30 'FOOD (COMIDA),')and more.
-- nothing left out --
END

translated_list 30 > notice
expect_refusal 2
