# What the scripts in this folder share. It has no #! line, so it isn't run as a test.

# Runs $PROGRAM, saves what it prints in the files out and err, and checks its exit code.
expect_exit() {
  expected=$1
  shift
  code=0
  "$PROGRAM" "$@" > out 2> err || code=$?
  [ "$code" = "$expected" ] || { echo "$*: exit code $code, not $expected: $(cat err)"; exit 1; }
}

expect_text() {
  grep -qF -- "$2" "$1" || { echo "expected '$2' in $1"; exit 1; }
}

# Takes a file, a plain text, and how many lines have to contain it.
expect_lines_with() {
  count=$(grep -cF -- "$2" "$1" || true)
  [ "$count" = "$3" ] || { echo "expected $3 lines with '$2' in $1, not $count"; exit 1; }
}

# Takes a file, a regular expression, and how many lines have to match it.
expect_lines_matching() {
  count=$(grep -c -- "$2" "$1" || true)
  [ "$count" = "$3" ] || { echo "expected $3 lines that match '$2' in $1, not $count"; exit 1; }
}

# Appends the Python on standard input to the old module, in a copy of the program. Other scripts
# are running the real one, so from here on $PROGRAM names the copy.
extend_old_module() {
  cp -R "$PROGRAM" "$PROGRAM.foreign" .
  PROGRAM="./$(basename "$PROGRAM")"
  module=$(echo "$PROGRAM".foreign/src.old_module.*/project)
  rm -rf "$module/__pycache__"
  cat >> "$module/taivutus.py"
}
