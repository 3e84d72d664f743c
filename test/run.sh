#!/bin/sh
# Tests the output and exit codes of the built program, $PROGRAM. It runs in an empty folder.
set -eu

# Runs a command, saves what it prints in the files out and err, and checks its exit code.
expect_exit() {
  expected_code=$1
  shift
  code=0
  "$@" > out 2> err || code=$?
  if [ "$code" != "$expected_code" ]; then
    echo "$*: expected exit code $expected_code, but got $code: $(cat err)"
    exit 1
  fi
}

expect_text() {
  grep -qF -- "$2" "$1" || { echo "expected '$2' in $1, but got: $(cat "$1")"; exit 1; }
}

expect_exit 2 "$PROGRAM" missing
expect_text err 'no such file or folder'

expect_exit 0 "$PROGRAM" --help
expect_text out usage

cat > club.csv <<EOF
name,latitude,longitude,seats,languages,diets,pets,pet_allergies,met_last_time
A,0,0,6,English,,,,
B,0,0,6,English,,,,
C,0,0,6,English,,,,
EOF
expect_exit 3 sh -c '"$PROGRAM" club.csv >&-'
expect_text err 'the output is incomplete'
