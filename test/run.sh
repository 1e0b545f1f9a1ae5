#!/bin/sh
# Tests the output and exit codes of the built program, $PROGRAM. It runs in an empty folder.
set -e
set -u

# Runs a command, saves what it prints in the files out and err, and checks its exit code.
expect_exit() {
  expected_code=$1
  shift
  code=0
  "$@" > out 2> err || code=$?
  if [ "$code" != "$expected_code" ]; then
    echo "$*: expected exit code $expected_code, but got $code: $(cat err)"
    exit 1
  fi
}

expect_text() {
  grep -qF -- "$2" "$1" || { echo "expected '$2' in $1, but got: $(cat "$1")"; exit 1; }
}

printf 'hourly Regular 20\ndate 2027-01-08\npaid 9:00 PC1 20\n' > in
expect_exit 0 "$PROGRAM" in
expect_text out 20.00

expect_exit 2 "$PROGRAM" missing
expect_text err 'no such file or folder'

expect_exit 0 "$PROGRAM" --help
expect_text out usage

# The carry file is replaced, unless it's an input by another name or can't be written.
echo '# old' > carry
expect_exit 0 "$PROGRAM" --carry carry in
echo '# owed 2027-01-08 09:00 PC1 1h any' | diff - carry

cp in original
ln -s in soft
ln in hard
mkdir folder
for name in soft hard folder/../in "$PWD/in"; do
  expect_exit 2 "$PROGRAM" --carry "$name" in
  diff /dev/null out
  diff original in
done

# Nor is a notebook that isn't being read, by any name.
echo 'hourly Regular 20' > prices
for name in in soft hard; do
  expect_exit 2 "$PROGRAM" --carry "$name" prices
  expect_text err "isn't a carry file"
  diff /dev/null out
  diff original in
done

# A device or a pipe isn't read, which could take for ever.
expect_exit 0 "$PROGRAM" --carry /dev/null in
mkfifo pipe
ln -s loop loop
for name in folder pipe missing/carry in/carry loop; do
  expect_exit 3 "$PROGRAM" --carry "$name" in
  expect_text out 20.00
  expect_text err "the carry file can't be written"
done

if [ -w /dev/full ]; then
  expect_exit 3 sh -c '"$PROGRAM" in > /dev/full'
  expect_text err 'the report is incomplete'
fi
