#!/bin/sh
# Tries the output and exit codes of the built program, $PROGRAM. It runs in an empty folder.
set -eu

# Runs a command, saves what it prints in the files stdout and stderr, and checks its exit code.
expect_exit() {
  expected_code=$1
  shift
  code=0
  "$@" > stdout 2> stderr || code=$?
  if [ "$code" != "$expected_code" ]; then
    echo "$*: expected exit code $expected_code, but got $code: $(cat stderr)"
    exit 1
  fi
}

expect_text() {
  grep -qF -- "$2" "$1" || { echo "expected '$2' in $1, but got: $(cat "$1")"; exit 1; }
}

cat > room.csv <<END
name,x,y,z,muted
front,4,0,0,no
left,-1,2,-1,no
right,-1,-2,-1,no
top,0,0,2,no
broken,-9,0,0,yes
END

expect_exit 0 "$PROGRAM" room.csv --out result
expect_text stdout '4 playing, 1 muted'
expect_text result/decoder.csv broken,0,0,0,0,0
expect_text result/map.svg '</svg>'
head -n 6 result/with-spot.csv | cmp - room.csv
expect_text result/with-spot.csv extra,

# A folder may end in /. whether it's missing, there already, or a link.
ln -s dotted/deep linked
for folder in dotted/deep/. dotted/deep/./. linked/. ./.; do
  expect_exit 0 "$PROGRAM" room.csv --out $folder
  for name in decoder.csv map.svg with-spot.csv; do
    cmp $folder/$name result/$name
    rm $folder/$name
  done
done

# The layout is safe under another name too.
mkdir soft hard third
cp room.csv soft/room.csv
ln -s room.csv soft/decoder.csv
ln soft/room.csv hard/map.svg
ln soft/room.csv third/with-spot.csv
for folder in soft hard third soft/. hard/. third/.; do
  expect_exit 2 "$PROGRAM" soft/room.csv --out $folder
  expect_text stderr 'would overwrite the layout'
  cmp soft/room.csv room.csv
done

# A link that leaves the results' folder isn't followed at all, by the limits in package.stet.
mkdir outward
ln -s ../soft/room.csv outward/decoder.csv
for folder in outward outward/.; do
  expect_exit 3 "$PROGRAM" soft/room.csv --out $folder
  expect_text stderr 'access is denied'
  cmp soft/room.csv room.csv
done

# Whatever the results' names were before, a run either fails or leaves each result under its own.
plant() {
  case $2 in
    nothing) ;;
    file) echo old > "$1" ;;
    folder) mkdir "$1" ;;
    hard-link) ln planted/other "$1" ;;
    *) ln -s "$2" "$1" ;;
  esac
}

# Takes what to plant as decoder.csv, map.svg and with-spot.csv.
try_planted() {
  rm -rf planted
  mkdir planted
  echo old > planted/other
  plant planted/decoder.csv $1
  plant planted/map.svg $2
  plant planted/with-spot.csv $3
  code=0
  "$PROGRAM" room.csv --out planted > stdout 2> stderr || code=$?
  if [ $code = 3 ]; then return; fi
  for name in decoder.csv map.svg with-spot.csv; do
    [ $code = 0 ] && cmp -s planted/$name result/$name ||
      { echo "planted $*: exit code $code, and the wrong $name"; exit 1; }
  done
}

kinds='nothing file folder hard-link other missing decoder.csv map.svg with-spot.csv'
for first in $kinds; do
  for second in $kinds; do
    try_planted $first $second nothing
    try_planted $first nothing $second
    try_planted nothing $first $second
  done
done

# A link named with-spot.csv is replaced, and what it led to is left alone.
try_planted nothing nothing other
[ $code = 0 ]
[ "$(cat planted/other)" = old ]

# One file can't hold two results.
for name in map.svg with-spot.csv; do
  mkdir joined-$name
  ln -s $name joined-$name/decoder.csv
  expect_exit 3 "$PROGRAM" room.csv --out joined-$name
  expect_text stderr "decoder.csv is a link to $name"
done

# No folder is made for a path with .. after a missing one.
for folder in new/../other new/.. new/../.; do
  expect_exit 3 "$PROGRAM" room.csv --out $folder
  [ ! -e new ]
  [ ! -e other ]
done

# The results are saved before the report is printed.
expect_exit 101 sh -c '"$PROGRAM" room.csv --out unprinted >&-'
cmp unprinted/with-spot.csv result/with-spot.csv

expect_exit 2 "$PROGRAM" missing.csv --out result
expect_text stderr 'no such file or folder'

expect_exit 0 "$PROGRAM" --help
expect_text stdout usage
