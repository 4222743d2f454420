#!/bin/sh
# Replays long traces through the built program, $PROGRAM, which audits each run itself.
set -eu

fail() { echo "$*"; exit 1; }

# No replay here should take more than a few seconds.
replay() { timeout 60 "$PROGRAM" --replay "$@" > out || fail "with '$*', it exited with $?"; }

# Checks the first figure in the report's row that has this label.
expect() {
  found=$(sed -n "s/^  $1  *\([0-9][0-9,]*\).*/\1/p" out | tr -d ,)
  test "$found" = "$2" || { cat out; fail "expected $2 for '$1'"; }
}

# One process has 200,000 pages out while a million others come and go. If an event looked at those
# pages, this would take hours.
awk 'BEGIN {
  for (i = 0; i < 200000; i++) print 0, "out", 0, i
  for (i = 1; i <= 1000000; i++) { print 1, "out", i, "a"; print 2, "exit", i }
}' | replay -
expect events 2200000
expect 'slots freed' 1000000
expect allocated 200000

# Two million huge pages come and go, with one shared lock each way.
awk 'BEGIN { for (i = 0; i < 2000000; i++) {
  print i % 4, "huge", 1, i % 500; print i % 4, "in", 1, (i + 250) % 500 } }' | replay -
expect 'slots freed' $((1999750 * 256))
expect 'shared locks taken' $((2000000 + 1999750))

# A busy trace on a crowded device gets every kind of answer.
awk 'BEGIN {
  for (i = 0; i < 500000; i++) {
    kind = rand(); worker = int(rand() * 4); process = int(rand() * 3)
    if (kind < 0.002) print worker, "exit", process
    else print worker, (kind < 0.1 ? "huge" : kind < 0.6 ? "out" : "in"), process, int(rand() * 200)
  }
}' > busy.trace
device='--slots 301 --cluster-size 8'
replay busy.trace $device --answers
test "$(sed 's/[-0-9]//g' out | sort -u | wc -l)" -eq 7 || fail "a kind of answer is missing"
test "$(cut -d: -f1 out | cksum)" = "$(seq 500000 | cksum)" || fail "an answer is missing or repeated"

# The same trace prints the same bytes, from a file or in whatever pieces a pipe delivers it.
for answers in '' --answers; do
  replay busy.trace $device $answers
  mv out first
  cat busy.trace | replay - $device $answers
  cmp first out
done

# Ordinary pages keep the device half full, and up to 40 huge ones come and go. A reserve of 40
# leaves none of them refused.
awk 'BEGIN {
  for (i = 0; i < 1500000; i++) {
    worker = int(rand() * 4); is_out = rand() < 0.5
    if (rand() < 0.002) print worker, (is_out ? "huge" : "in"), 1, int(rand() * 40)
    else print worker, (is_out ? "out" : "in"), 0, int(rand() * 250000)
  }
}' > half.trace
replay half.trace
grep -q '^  refused, with no whole cluster  *[1-9]' out || fail "the trace needs no reserve"
replay half.trace --reserve 40
expect 'reserved clusters' 40
expect 'refused, with no whole cluster' 0

# With every cluster reserved, the ordinary pages still get their slots.
replay half.trace --reserve 1024
expect 'refused, as the device was full' 0

# One spell of pressure spoils the whole reserve, and the report says so.
awk 'BEGIN {
  for (i = 0; i < 262144; i++) print 0, "out", 0, i
  for (i = 0; i < 262144; i++) if (i % 256) print 0, "in", 0, i
  for (i = 0; i < 40; i++) print 0, "huge", 1, i
}' | replay - --reserve 40
expect 'refused, with no whole cluster' 40
expect 'of those, in reserved clusters' 10240

# An answer is printed without waiting for the rest of the trace.
mkfifo events answers
timeout 60 "$PROGRAM" --replay events --answers > answers &
exec 4< answers 3> events
printf '0 out 1 a\n0 in' >&3
read -r answer <&4 || fail "the first answer was held back"
test "$answer" = '1: slot 0' || fail "the first answer was '$answer'"
printf ' 1 a\n' >&3
exec 3>&-
test "$(cat <&4)" = '2: freed 1' || fail "the last answer was wrong"
wait $!

# A CR that arrives ahead of its LF still ends the line, and one that arrives ahead of more doesn't.
{ printf '0 out 1 a\r'; sleep 0.2; printf '\n0 in 1 a\r'; } | replay -
expect 'slots freed' 1
code=0
{ printf '0 out 1 a\r'; sleep 0.2; printf 'b\n'; } | "$PROGRAM" --replay - > out 2>&1 || code=$?
test "$code" -eq 2 || fail "a stray CR exited with $code"

# Output that can't be written isn't a success.
if [ -w /dev/full ]; then
  for answers in '' --answers; do
    code=0
    echo '0 out 1 a' | "$PROGRAM" --replay - $answers > /dev/full 2> out || code=$?
    test "$code" -eq 3 || fail "lost output exited with $code"
  done
fi
