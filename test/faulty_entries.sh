#!/bin/sh
# Puts faulty entries in the real Python, in a copy of the built program, $PROGRAM. A fake can't
# show what happens to a value that doesn't fit the port.
set -eu

name=$(basename "$PROGRAM")
cp -R "$PROGRAM" "$PROGRAM.foreign" .
module=$(echo "$name".foreign/src.old_module.*/project)
rm -rf "$module/__pycache__"
cat >> "$module/taivutus.py" <<'PYTHON'
STEMS["iso"] = (99999999999999999999, "", "iso", "", "big")
PYTHON

code=0
"./$name" sheets iso talo > out 2> err || code=$?
[ "$code" = 1 ] || { echo "exit code $code, not 1: $(cat err)"; exit 1; }
grep -q '^nouns: iso: faulty entry' err
grep -q talossa sheets/tables.html
