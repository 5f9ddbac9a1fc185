#!/bin/sh
# Tests the output and exit codes of the built program, $PROGRAM. It runs in an empty folder.
set -e
set -u

# Runs a command, saves what it prints in the files out and err, and checks its exit code.
expect_exit() {
  expected_code=$1
  shift
  code=0
  "$@" > out 2> err || code=$?
  if [ "$code" != "$expected_code" ]; then
    echo "$*: expected exit code $expected_code, but got $code: $(cat err)"
    exit 1
  fi
}

expect_text() {
  grep -qF -- "$2" "$1" || { echo "expected '$2' in $1, but got: $(cat "$1")"; exit 1; }
}

cat > plan <<'END'
release "r"
attribute region: text
wave abroad: 100% where not region == "eu"
END
expect_exit 0 "$PROGRAM" check plan
expect_text out 'no mistakes in 1 wave'

printf 'id,region\na,eu\nb,\nc,us\n' | expect_exit 0 "$PROGRAM" run plan -
printf 'wave,id\nabroad,c\n' | diff - out

# A list that was cut short mustn't pass for the whole wave.
if [ -c /dev/full ]; then
  printf 'id,region\nc,us\n' | expect_exit 3 sh -c '"$PROGRAM" run plan - > /dev/full'
  expect_text err 'the output is incomplete'
fi

sed 's/100%/0%/' plan > halted
printf 'id,region\nc,us\n' | expect_exit 4 "$PROGRAM" diff plan halted - --only-adds
expect_text err '1 device, starting with "c"'
test ! -s out

sed 's/"eu"/7/' plan > bad
expect_exit 1 "$PROGRAM" check bad
expect_text err 'bad:3:39: error:'

expect_exit 2 "$PROGRAM" check missing
expect_text err 'no such file or folder'

expect_exit 0 "$PROGRAM" --help
expect_text out usage
