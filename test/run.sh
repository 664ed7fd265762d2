#!/bin/sh
# Runs a teacher's week through the built program, $PROGRAM, with the whole dictionary.
set -eu
. "$(dirname "$0")/helpers.sh"

expect_exit 0 list
nouns=$(cut -d ' ' -f 1 out)
total=$(wc -l < out)

expect_exit 1 compare
expect_text out "Compared $((total * 22)) answers for $((total)) nouns."
expect_text out 'Awaiting a ruling: 10.'

# Every slot is asked, apart from the basic forms and the ten that are disputed.
expect_exit 0 sheets $nouns --per-noun 99
expect_lines_with sheets/tables.html '<section>' $((total))
expect_lines_with sheets/exercises.html '<li>' $((total * 21 - 10))
expect_lines_with sheets/key.html '<b>' $((total * 21 - 10))
expect_lines_with sheets/key.html "issä</b> on parasta?</span> <span class=\"hint\">reikä" 0

expect_exit 0 rule reikä inessive plural --right "rei'issä" --wrong reiissä
expect_exit 0 sheets $nouns --per-noun 99
expect_lines_with sheets/key.html '<b>' $((total * 21 - 9))
expect_lines_with sheets/key.html "issä</b> on parasta?</span> <span class=\"hint\">reikä" 1
expect_lines_with sheets/key.html reiissä 0

# An overruling changes the key, but neither the exercises nor their code.
cp sheets/exercises.html handed_out.html
expect_exit 0 rule vuosi essive singular --overrule --right vuonna
expect_exit 0 sheets $nouns --per-noun 99
expect_lines_with sheets/key.html '<b>vuotena / vuonna</b>' 1
cmp sheets/exercises.html handed_out.html
sheet_code=$(grep -E -o 'Sheet [A-Z0-9]{6}<' handed_out.html)
expect_lines_with sheets/key.html "$sheet_code" 1

# Leaving out the rare forms changes the tables alone.
expect_exit 0 sheets $nouns --per-noun 99 --no-rare --out beginners
expect_lines_with sheets/tables.html '† correct, but rare' 36
expect_lines_with beginners/tables.html '†' 0
cmp sheets/exercises.html beginners/exercises.html
cmp sheets/key.html beginners/key.html

# A slip in the name of the rulings file leaves nothing behind.
expect_exit 2 --rulings rulngs.json sheets $nouns --out week2
expect_text err rulngs.json
for path in rulngs.json week2; do
  [ ! -e $path ] || { echo "$path was made"; exit 1; }
done

expect_exit 0 explain kauppa kaupan
expect_text out 'pp weakens to p'

expect_exit 1 table kaupunki
expect_text err 'kaupunki: unknown noun'

expect_exit 2 sheets kauppa --out rulings.json
expect_text err "can't write the sheets"

# Output that's lost is an error.
code=0
"$PROGRAM" table kauppa >&- 2> err || code=$?
[ "$code" = 2 ] || { echo "with no standard output: exit code $code, not 2"; exit 1; }
expect_text err 'output was lost'
