#!/bin/sh
# Tests the output and exit codes of the built program, $PROGRAM. It runs in an empty folder.
set -eu

# Runs a command, saves what it prints in the files out and err, and checks its exit code.
expect_exit() {
  expected_code=$1
  shift
  code=0
  "$@" > out 2> err || code=$?
  if [ "$code" != "$expected_code" ]; then
    echo "$*: expected exit code $expected_code, but got $code: $(cat err)"
    exit 1
  fi
}

expect_text() {
  grep -qF -- "$2" "$1" || { echo "expected '$2' in $1, but got: $(cat "$1")"; exit 1; }
}

printf 'id,x,y\na,0,0\nb,3,4\nc,100,0\n' > in
expect_exit 0 "$PROGRAM" --radius 5 --min-shelters 2 in
expect_text out '3 shelters: 1 settlement, 1 isolated'
cat in | "$PROGRAM" -r 5 -m 2 | diff out -

# A named pipe's time changes as it's read, and that's no reason to refuse it.
mkfifo pipe
{ head -n 2 in; sleep 1; tail -n +3 in; } > pipe &
"$PROGRAM" -r 5 -m 2 pipe | diff out -
wait

if [ -w /dev/full ]; then
  expect_exit 3 sh -c '"$PROGRAM" -r 5 in > /dev/full'
  expect_text err 'the output is incomplete'

  # A warning that can't be written changes nothing.
  "$PROGRAM" -r 5 in > warned 2> err
  expect_text err 'degrees'
  expect_exit 0 sh -c '"$PROGRAM" -r 5 in 2> /dev/full'
  diff warned out
fi

echo 'a,1,1' >> in
expect_exit 1 "$PROGRAM" -r 5 in
expect_text err 'more than one shelter has the id a'

expect_exit 2 "$PROGRAM" -r 5 missing
expect_text err 'no such file or folder'

expect_exit 0 "$PROGRAM" --help
expect_text out usage
