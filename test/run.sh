#!/bin/sh
# Tries the output and exit codes of the built program, $PROGRAM. It runs in an empty folder.
set -eu

# Runs a command, saves what it prints in the files stdout and stderr, and checks its exit code.
expect_exit() {
  expected_code=$1
  shift
  code=0
  "$@" > stdout 2> stderr || code=$?
  if [ "$code" != "$expected_code" ]; then
    echo "$*: expected exit code $expected_code, but got $code: $(cat stderr)"
    exit 1
  fi
}

expect_text() {
  grep -qF -- "$2" "$1" || { echo "expected '$2' in $1, but got: $(cat "$1")"; exit 1; }
}

cat > room.csv <<END
name,x,y,z,muted
front,4,0,0,no
left,-1,2,-1,no
right,-1,-2,-1,no
top,0,0,2,no
broken,-9,0,0,yes
END

expect_exit 0 "$PROGRAM" room.csv --out result
expect_text stdout '4 playing, 1 muted'
expect_text result/decoder.csv broken,0,0,0,0,0
expect_text result/map.svg '</svg>'

expect_exit 2 "$PROGRAM" missing.csv --out result
expect_text stderr 'no such file or folder'

expect_exit 0 "$PROGRAM" --help
expect_text stdout usage
