#!/bin/sh
# Runs the built program, $PROGRAM, with output that can't be written.
set -eu

expect_same() {
  [ "$1" = "$2" ] || { echo "expected '$2', but got '$1'"; exit 1; }
}

echo 'a 1 -> 4 b' > short
echo 'a 1000000000000000003 -> 1000000000000000009 b' > endless

# A full disk is reported, and stops a schedule that would never end.
for file in short endless; do
  code=0
  "$PROGRAM" $file > /dev/full 2> err || code=$?
  expect_same "$code $(cat err)" \
    '101 balance: the output is incomplete: "standard output": the disk is full'
done

# Output that fails partway is reported, and what was written is the start of the whole.
echo 'a 100003 -> 100019 b' > long
"$PROGRAM" long > whole
code=0
(trap '' XFSZ; ulimit -f 300; exec "$PROGRAM" long > part 2> err) || code=$?
expect_same "$code $(cut -d: -f1-2 err)" '101 balance: the output is incomplete'
[ -s part ]
head -c "$(wc -c < part)" whole | cmp - part

# A reader that has seen enough ends the program quietly.
{ "$PROGRAM" endless 2> err || echo $? > code; } | head -n 1000 > out
expect_same "$(cat code err)" 141
