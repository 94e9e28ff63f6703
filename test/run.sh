#!/bin/sh
# Tests the output and exit codes of the built program, $PROGRAM. It runs in an empty folder.
set -eu

# Runs a command, saves what it prints in the files out and err, and checks its exit code.
expect_exit() {
  expected_code=$1
  shift
  code=0
  "$@" > out 2> err || code=$?
  if [ "$code" != "$expected_code" ]; then
    echo "$*: expected exit code $expected_code, but got $code: $(cat err)"
    exit 1
  fi
}

expect_text() {
  grep -qF -- "$2" "$1" || { echo "expected '$2' in $1, but got: $(cat "$1")"; exit 1; }
}

cat > log <<'END'
{"id":"a","type":"offer","sent":"2027-01-04T09:00:00Z","reference":"Q-1","origin":"Busan","destination":"Genoa","cargo":"tyres","charges":[{"name":"Freight","amount":1900.10,"currency":"USD"}]}
{"id":"yes","type":"acceptance","sent":"2027-01-04T10:00:00Z","reference":"Q-1"}
END
expect_exit 0 "$PROGRAM" log
expect_text out 'AGREED at USD 1,900.10'

if [ -w /dev/full ]; then
  expect_exit 3 sh -c '"$PROGRAM" log > /dev/full'
  expect_text err 'the report is incomplete'
fi

echo '{"id":"off","type":"withdrawal","sent":"2027-01-04T09:30:00Z","reference":"Q-1"}' >> log
expect_exit 1 "$PROGRAM" log
expect_text out 'offer a was withdrawn by off'

expect_exit 2 "$PROGRAM" missing
expect_text err 'no such file or folder'

expect_exit 0 "$PROGRAM" --help
expect_text out usage
