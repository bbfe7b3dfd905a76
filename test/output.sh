#!/bin/sh
# Runs the built program, $PROGRAM, with output that can't be written.
set -eu

expect_same() {
  [ "$1" = "$2" ] || { echo "expected '$2', but got '$1'"; exit 1; }
}

echo 'a 1 -> 4 b' > short
echo 'a 1000000000000000003 -> 1000000000000000009 b' > endless

# A full disk is reported, and stops a schedule that would never end.
for arguments in short endless '--fill short'; do
  code=0
  "$PROGRAM" $arguments > /dev/full 2> err || code=$?
  expect_same "$code $(cat err)" \
    '101 balance: the output is incomplete: "standard output": the disk is full'
done

# Output that fails partway is reported, and what was written is the start of the whole.
echo 'a 100003 -> 100019 b' > long
"$PROGRAM" long > whole
code=0
(trap '' XFSZ; ulimit -f 300; exec "$PROGRAM" long > part 2> err) || code=$?
expect_same "$code $(cut -d: -f1-2 err)" '101 balance: the output is incomplete'
[ -s part ]
head -c "$(wc -c < part)" whole | cmp - part

# A reader that has seen enough ends the program quietly.
{ "$PROGRAM" endless 2> err || echo $? > code; } | head -n 1000 > out
expect_same "$(cat code err)" 141

# So does the reader of a filled-in file, if that is more than the 1 MiB that the pipe holds.
awk 'BEGIN { for (i = 0; i < 200000; i++) print "a 1 -> 1 b start 2" }' > wide
{ "$PROGRAM" --fill wide 2> err || echo $? > fill_code; } | head -n 1 > out
expect_same "$(cat fill_code err)" 141

# Bytes that aren't UTF-8, and control characters, come through as they are.
printf '\357\273\277a 2 -> 2 a start auto # caf\351 \033[0m\0\r\n' | "$PROGRAM" --fill > out
printf '\357\273\277a 2 -> 2 a start 2 # caf\351 \033[0m\0\r\n' | cmp - out
