#!/bin/sh
# Tries the output and exit codes of the built program, $PROGRAM. It runs in an empty folder.
set -eu

# Runs a command, saves what it prints in the files stdout and stderr, and checks its exit code.
expect_exit() {
  expected_code=$1
  shift
  code=0
  "$@" > stdout 2> stderr || code=$?
  if [ "$code" != "$expected_code" ]; then
    echo "$*: expected exit code $expected_code, but got $code: $(cat stderr)"
    exit 1
  fi
}

expect_text() {
  grep -qF -- "$2" "$1" || { echo "expected '$2' in $1, but got: $(cat "$1")"; exit 1; }
}

cat > room.csv <<END
name,x,y,z,muted
front,4,0,0,no
left,-1,2,-1,no
right,-1,-2,-1,no
top,0,0,2,no
broken,-9,0,0,yes
END

expect_exit 0 "$PROGRAM" room.csv --out result
expect_text stdout '4 playing, 1 muted'
expect_text result/decoder.csv broken,0,0,0,0,0
expect_text result/map.svg '</svg>'

# The layout is safe under another name too.
mkdir soft hard
cp room.csv soft/room.csv
ln -s room.csv soft/decoder.csv
ln soft/room.csv hard/map.svg
for folder in soft hard; do
  expect_exit 2 "$PROGRAM" soft/room.csv --out $folder
  expect_text stderr 'would overwrite the layout'
  cmp soft/room.csv room.csv
done

# A link that leaves the results' folder isn't followed at all, by the limits in package.stet.
mkdir outward
ln -s ../soft/room.csv outward/decoder.csv
expect_exit 3 "$PROGRAM" soft/room.csv --out outward
expect_text stderr 'access is denied'
cmp soft/room.csv room.csv

# Whatever the results' names were before, a run either fails or leaves each result under its own.
plant() {
  case $2 in
    nothing) ;;
    file) echo old > "$1" ;;
    folder) mkdir "$1" ;;
    hard-link) ln planted/other "$1" ;;
    *) ln -s "$2" "$1" ;;
  esac
}

kinds='nothing file folder hard-link other missing decoder.csv map.svg'
for decoder in $kinds; do
  for map in $kinds; do
    rm -rf planted
    mkdir planted
    echo old > planted/other
    plant planted/decoder.csv $decoder
    plant planted/map.svg $map
    code=0
    "$PROGRAM" room.csv --out planted > stdout 2> stderr || code=$?
    if [ $code = 3 ]; then continue; fi
    [ $code = 0 ] && cmp -s planted/decoder.csv result/decoder.csv && cmp -s planted/map.svg result/map.svg ||
      { echo "decoder.csv: $decoder, map.svg: $map: exit code $code, and wrong results"; exit 1; }
  done
done

# One file can't hold both results.
mkdir joined
ln -s map.svg joined/decoder.csv
expect_exit 3 "$PROGRAM" room.csv --out joined
expect_text stderr 'decoder.csv is a link to map.svg'

expect_exit 2 "$PROGRAM" missing.csv --out result
expect_text stderr 'no such file or folder'

expect_exit 0 "$PROGRAM" --help
expect_text stdout usage
