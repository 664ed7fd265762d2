#!/bin/sh
# Puts faulty entries in the real Python, in a copy of the built program, $PROGRAM. A fake can't
# show what happens to a value that doesn't fit the port.
set -eu
. "$(dirname "$0")/helpers.sh"

known=$("$PROGRAM" list | wc -l)

# Each of 9 odd values goes in each of an entry's 5 fields, in place of the entry, and in place of
# its headword.
faults=$((9 * 7))
extend_old_module <<'PYTHON'
ODD = [None, True, 1.5, 10**20, -10**20, b"o", ("o",), "\ud800", "o\udc80o"]
for row, odd in zip("abcdefghi", ODD, strict=True):
    for at, column in enumerate("abcde"):
        word = f"x{row}{column}o"
        fields = [1, "", word, "", "a meaning"]
        fields[at] = odd
        STEMS[word] = tuple(fields)
    STEMS[f"y{row}o"] = odd
    STEMS[odd] = STEMS["talo"]
PYTHON

# Runs the copy, which has to ask for attention and print this many lines on standard error.
expect_reports() {
  reports=$1
  shift
  expect_exit 1 "$@"
  [ "$(wc -l < err)" -eq "$reports" ] || { echo "$*: not $reports reports: $(cat err)"; exit 1; }
}

expect_reports $faults list
[ "$(wc -l < out)" -eq "$known" ]

expect_reports $faults compare
grep -q "for $((known)) nouns" out

expect_reports 1 sheets xdao talo
grep -q '^nouns: xdao: faulty entry' err
grep -q talossa sheets/tables.html
