#!/bin/sh
# Tests the output and exit codes of the built program, $PROGRAM. It runs in an empty folder.
set -eu

# Runs a command, saves what it prints in the files out and err, and checks its exit code.
expect_exit() {
  expected_code=$1
  shift
  code=0
  "$@" > out 2> err || code=$?
  if [ "$code" != "$expected_code" ]; then
    echo "$*: expected exit code $expected_code, but got $code: $(cat err)"
    exit 1
  fi
}

expect_text() {
  grep -qF -- "$2" "$1" || { echo "expected '$2' in $1, but got: $(cat "$1")"; exit 1; }
}

cat > tank <<'END'
body cylinder length=2000 diameter=1000
opening along=1000 diameter=100 neck=50
END

# It holds 1,570.8 L, and so is half full at 500 mm.
expect_exit 0 "$PROGRAM" tank pictures --step 785
expect_text out '785        499.9'
expect_text pictures/strips-1.svg '>785</text>'
expect_text pictures/strips-2.svg '>1,570</text>'

expect_exit 1 "$PROGRAM" tank pictures --step 5000
expect_text err 'no multiple of 5000 L'

expect_exit 2 "$PROGRAM" missing pictures
expect_text err 'no such file or folder'

expect_exit 0 "$PROGRAM" --help
expect_text out usage
