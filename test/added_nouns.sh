#!/bin/sh
# Adds nouns with a copy of the built program, $PROGRAM: many at once, and one that the real Python
# then gains.
set -eu

name=$(basename "$PROGRAM")
cp -R "$PROGRAM" "$PROGRAM.foreign" .
nouns="./$name"

expect_count() {
  count=$(grep -c -- "$2" "$1" || true)
  [ "$count" = "$3" ] || { echo "expected $3 lines with '$2' in $1, not $count"; exit 1; }
}

"$nouns" add kana kanan kanaa kanoja --type 9 --meaning hen > out
"$nouns" add tee teen teetä teitä --type 18 --meaning tea > out

# These all change the file at once.
jobs=""
for part in rauta maan kylä metsä ranta moottori valta sivu; do
  "$nouns" add "$part+tie" "${part}tien" "${part}tietä" "${part}teitä" --type 19 --meaning road \
    > "out.$part" &
  jobs="$jobs $!"
done
"$nouns" rule meri partitive singular --right merta --wrong mertä > out.rule &
jobs="$jobs $!"
"$nouns" remove tee > out.remove &
for job in $jobs $!; do wait "$job"; done

"$nouns" list > out
expect_count out 'tie .*, added by you$' 8
expect_count out ', added by you$' 9
"$nouns" table meri > out
expect_count out ' merta ' 1

# The old module gains kana, and its entry wins.
module=$(echo "$name".foreign/src.old_module.*/project)
rm -rf "$module/__pycache__"
echo 'STEMS["kana"] = (9, "", "kana", "", "chicken")' >> "$module/taivutus.py"
"$nouns" list > out
expect_count out '^kana ' 1
expect_count out '^kana  *chicken  *type 9, like kala$' 1
"$nouns" remove kana > out
"$nouns" table kana > out
expect_count out '^kana (chicken)$' 1
