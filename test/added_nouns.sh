#!/bin/sh
# Adds nouns with the built program, $PROGRAM: many at once, and one that the real Python then gains.
set -eu
. "$(dirname "$0")/helpers.sh"

"$PROGRAM" add kana kanan kanaa kanoja --type 9 --meaning hen > out
"$PROGRAM" add tee teen teetä teitä --type 18 --meaning tea > out

# These all change the file at once.
jobs=""
for part in rauta maan kylä metsä ranta moottori valta sivu; do
  "$PROGRAM" add "$part+tie" "${part}tien" "${part}tietä" "${part}teitä" --type 19 --meaning road \
    > "out.$part" &
  jobs="$jobs $!"
done
"$PROGRAM" rule meri partitive singular --right merta --wrong mertä > out.rule &
jobs="$jobs $!"
"$PROGRAM" remove tee > out.remove &
for job in $jobs $!; do wait "$job"; done

"$PROGRAM" list > out
expect_lines_matching out 'tie .*, added by you$' 8
expect_lines_matching out ', added by you$' 9
"$PROGRAM" table meri > out
expect_lines_matching out ' merta ' 1

# The old module gains kana, and its entry wins.
extend_old_module <<'PYTHON'
STEMS["kana"] = (9, "", "kana", "", "chicken")
PYTHON
"$PROGRAM" list > out
expect_lines_matching out '^kana ' 1
expect_lines_matching out '^kana  *chicken  *type 9, like kala$' 1
"$PROGRAM" remove kana > out
"$PROGRAM" table kana > out
expect_lines_matching out '^kana (chicken)$' 1
