#!/bin/sh
# Runs the built program, $PROGRAM, on pipelines that are too large for the simulated machine.
set -eu

# expect_exit CODE [OPTION...] runs the program on the file `in` for at most a minute, and saves
# what it prints in `out` and `err`.
expect_exit() {
  expect_exit_through cat "$@"
}

# The same, for output that's too long to save. It goes through the command $1 first.
expect_exit_through() {
  filter=$1 expected=$2
  shift 2
  echo 0 > code
  { timeout 60 "$PROGRAM" "$@" in 2> err || echo $? > code; } | $filter > out
  [ "$(cat code)" = "$expected" ] || {
    echo "expected exit code $expected, but got $(cat code): $(head -c 300 err)"
    exit 1
  }
}

expect_same() {
  [ "$1" = "$2" ] || { echo "expected '$2', but got '$1'"; exit 1; }
}

# Prints a chain of $1 queues, each with the rates $2.
chain() {
  awk -v n="$1" -v rates="$2" 'BEGIN { for (i = 0; i < n; i++) print "s" i, rates, "s" (i + 1) }'
}

# One loop through 200,001 stages runs, stalls or is mismatched, as its last queue decides.
{ chain 200000 '1 -> 1'; echo 's200000 1 -> 1 s0 start 1'; } > in
expect_exit 0
expect_same "$(grep -c '^  s' out)" 200001

{ chain 200000 '1 -> 1'; echo 's200000 1 -> 1 s0'; } > in
expect_exit 4
expect_same "$(grep -c '^  line' err)" 200001

{ chain 200000 '1 -> 1'; echo 's200000 1 -> 2 s0'; } > in
expect_exit 3
expect_same "$(grep -c '^  line' err)" 200001

# One stage has 200,000 inputs.
awk 'BEGIN { for (i = 0; i < 200000; i++) print "s" i, "1 -> 2 hub" }' > in
expect_exit 0
expect_same "$(grep -c ' x2$' out)" 200000

# The runs double 20,000 times, and a mismatch is still told from runs that are too many.
chain 20000 '2 -> 1' > in
expect_exit 5
echo 's20000 1 -> 1 s0' >> in
expect_exit 3

# A schedule of two million steps never starves, reaches its printed size and ends empty.
echo 'a 1000003 -> 1000033 b' > in
expect_exit 0
expect_same "$(awk '
  /^  / {
    times = NF == 2 ? substr($2, 2) : 1
    held += times * ($1 == "a" ? 1000003 : -1000033)
    if (held < 0) starved++
    if (held > peak) peak = held
  }
  /->/ { size = $NF }
  END { print starved + 0, held, peak, size }
' out)" '0 0 2000035 2000035'

# Nothing is lost or repeated where one write ends and the next begins.
expect_same "$(awk '/^  / { runs[$1] += NF == 2 ? substr($2, 2) : 1 } END { print runs["a"], runs["b"] }' out)" \
  '1000033 1000003'

# A schedule that could never be held in memory starts to print at once.
echo 'a 1000000000000000003 -> 1000000000000000009 b' > in
expect_exit_through 'head -n 7' 141
expect_same "$(tail -n 2 out | tr -d '\n')" '  a x2  b'

# Prints $1 loops of ten stages, each closed by a queue with the start $3. Each loop is fed by the
# one before it if $2 is 0, and shares a stage with it if $2 is 1.
loops() {
  awk -v n="$1" -v shares="$2" -v start="$3" 'BEGIN {
    for (i = 0; i < n; i++) {
      first = shares && i > 0 ? "s" (i - 1) ".1" : "s" i ".0"
      if (!shares && i > 0) print "s" (i - 1) ".1 1 -> 1", first
      for (j = 1; j < 9; j++) print (j == 1 ? first : "s" i "." (j - 1)), "1 -> 1 s" i "." j
      print "s" i ".8 1 -> 1000000000000 s" i ".9"
      print "s" i ".9 1000000000000 -> 1", first, "start", start
    }
  }'
}

# Open starts cost what their own loops do, however many others there are.
for count in 100 10000; do
  for shares in 0 1; do
    loops $count $shares auto > in
    expect_exit 0 --fill
    loops $count $shares 1000000000000 | cmp - out
  done
done

{ chain 200000 '1 -> 1'; echo 's200000 1 -> 1 s0 start auto'; } > in
expect_exit 0
expect_same "$(tail -n 1 out)" '  line 200001: s200000 1 -> 1 s0 start 1'

# A stage on a loop of 200,001 is batched if the loop has two items, and warned about if it has one.
{ chain 200000 '1 -> 1'; echo 's0 1 -> 2 sink'; echo 's200000 1 -> 1 s0 start 2'; } > in
expect_exit 0 --together s100000
expect_same "$(grep ' x2$' out; cat err)" '  s100000 x2'

{ chain 200000 '1 -> 1'; echo 's0 1 -> 2 sink'; echo 's200000 1 -> 1 s0 start 1'; } > in
expect_exit 0 --together s100000
expect_same "$(tail -n 1 err)" '    the batch needs 2, and the queue can gather 1 before s100000 runs'
mv out warned
expect_exit 0
cmp out warned

# Small queues before a batch can make the schedule endless, and it still starts to print at once.
printf 'a 1 -> 1 b\nb 1 -> 1 c\nc 1 -> 1000000000000 d\n' > in
expect_exit_through 'head -n 11' 141 --together c
expect_same "$(tail -n 4 out | tr -d '\n')" '  a  b  a  b'

# A 4K camera's open starts come after 25 million steps, and no time goes into choosing them.
cat > in <<'END'
camera 8294400 -> 1 denoise
denoise 1 -> 1 gain start auto
gain 1 -> 1 filter start auto
filter 1 -> 1 denoise start auto
filter 1 -> 8294400 stats start auto
stats 1 -> 1 exposure start auto
exposure 8294400 -> 1 gain start auto
exposure 1 -> 1 camera start auto
END
expect_exit_through 'tail -n 7' 0
expect_same "$(awk '{ printf "%s ", $NF }' out)" '0 0 1 0 0 8294400 1 '

# Prints 100 small loops, each closed by the start $1, in slow loops that are closed by $2.
fast_loops() {
  awk -v fast="$1" -v slow="$2" 'BEGIN {
    for (i = 0; i < 100; i++) {
      for (j = 0; j < 8; j++) print "f" i "." j, "1 -> 1 f" i "." (j + 1)
      print "f" i ".8 1 -> 1 f" i ".0 start", fast
      print "f" i ".3 1 -> 1000000000 c" i
      print "c" i, "1000000000 -> 1 f" i ".0 start", slow
      print "c" i, "1 -> 1 c" (i + 1) % 100, "start 1"
    }
  }'
}

fast_loops auto auto > in
expect_exit 0 --fill
fast_loops 1 1000000000 | cmp - out

# Thirty loops, each twice as fast as the next, have no lap worth skipping. A stall is still reported.
awk 'BEGIN {
  for (i = 0; i < 30; i++) print "s" i, "1 -> 2 s" (i + 1) "\ns" (i + 1), "2 -> 1 s" i, "start 2"
  print "s0 1 -> 1073741824 z\nz 1073741824 -> 1 s0 start 1073741823"
}' > in
expect_exit 4
expect_same "$(grep 'get past' err)" \
  "    s0 can't get past run 1073741823: it needs 1, and the queue holds 0"

# With 20 queues and nearly 10,000 runs, each of 15 bypasses is still lowered to one place.
{
  printf 'left 1 -> 1 detect\nright 2 -> 2 log\nimu 7497 -> 3 log\n'
  printf 'left 1 -> 1 log\n%.0s' $(seq 15)
  printf 'right 1 -> 1 detect\nimu 2499 -> 1 detect start 2500\n'
} > in
expect_exit 0 --together detect
expect_same "$(grep -c '^left -> log .* 1$' out)" 15
