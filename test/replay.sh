#!/bin/sh
# Replays long traces through the built program, $PROGRAM, which audits each run itself.
set -eu
. "$(dirname "$0")/helpers.sh"

# One process has 200,000 pages out while a million others come and go. If an event looked at those
# pages, this would take hours.
awk 'BEGIN {
  for (i = 0; i < 200000; i++) print 0, "out", 0, i
  for (i = 1; i <= 1000000; i++) { print 1, "out", i, "a"; print 2, "exit", i }
}' | run --replay -
expect "$(figure events)" -eq 2200000
expect "$(figure 'slots freed')" -eq 1000000
expect "$(figure allocated)" -eq 200000

# Two million huge pages come and go, with one shared lock each way.
awk 'BEGIN { for (i = 0; i < 2000000; i++) {
  print i % 4, "huge", 1, i % 500; print i % 4, "in", 1, (i + 250) % 500 } }' | run --replay -
expect "$(figure 'slots freed')" -eq $((1999750 * 256))
expect "$(figure 'shared locks taken')" -eq $((2000000 + 1999750))

# A busy trace on a crowded device gets every kind of answer.
awk 'BEGIN {
  for (i = 0; i < 500000; i++) {
    kind = rand(); worker = int(rand() * 4); process = int(rand() * 3)
    if (kind < 0.002) print worker, "exit", process
    else print worker, (kind < 0.1 ? "huge" : kind < 0.6 ? "out" : "in"), process, int(rand() * 200)
  }
}' > busy.trace
device='--slots 301 --cluster-size 8'
run --replay busy.trace $device --answers
test "$(sed 's/[-0-9]//g' out | sort -u | wc -l)" -eq 7 || fail "a kind of answer is missing"
test "$(cut -d: -f1 out | cksum)" = "$(seq 500000 | cksum)" || fail "an answer is missing or repeated"

# The same trace prints the same bytes, from a file or in whatever pieces a pipe delivers it.
for answers in '' --answers; do
  run --replay busy.trace $device $answers
  mv out first
  cat busy.trace | run --replay - $device $answers
  cmp first out
done

# Ordinary pages keep the device half full, and up to 40 huge ones come and go. Some of those are
# refused with no reserve, and none with a reserve of 40.
awk 'BEGIN {
  for (i = 0; i < 1500000; i++) {
    worker = int(rand() * 4); is_out = rand() < 0.5
    if (rand() < 0.002) print worker, (is_out ? "huge" : "in"), 1, int(rand() * 40)
    else print worker, (is_out ? "out" : "in"), 0, int(rand() * 250000)
  }
}' > half.trace
run --replay half.trace
expect "$(figure 'refused, with no whole cluster')" -gt 0
run --replay half.trace --reserve 40
expect "$(figure 'reserved clusters')" -eq 40
expect "$(figure 'refused, with no whole cluster')" -eq 0

# With every cluster reserved, the ordinary pages still get their slots.
run --replay half.trace --reserve 1024
expect "$(figure 'refused, as the device was full')" -eq 0

# One spell of pressure spoils the whole reserve, and the report says so.
awk 'BEGIN {
  for (i = 0; i < 262144; i++) print 0, "out", 0, i
  for (i = 0; i < 262144; i++) if (i % 256) print 0, "in", 0, i
  for (i = 0; i < 40; i++) print 0, "huge", 1, i
}' | run --replay - --reserve 40
expect "$(figure 'refused, with no whole cluster')" -eq 40
expect "$(figure 'of those, in reserved clusters')" -eq 10240

# An answer is printed without waiting for the rest of the trace.
mkfifo events answers
timeout 60 "$PROGRAM" --replay events --answers > answers &
exec 4< answers 3> events
printf '0 out 1 a\n0 in' >&3
read -r answer <&4 || fail "the first answer was held back"
test "$answer" = '1: slot 0' || fail "the first answer was '$answer'"
printf ' 1 a\n' >&3
exec 3>&-
test "$(cat <&4)" = '2: freed 1' || fail "the last answer was wrong"
wait $!

# A CR that arrives ahead of its LF still ends the line, and one that arrives ahead of more doesn't.
{ printf '0 out 1 a\r'; sleep 0.2; printf '\n0 in 1 a\r'; } | run --replay -
expect "$(figure 'slots freed')" -eq 1
code=0
{ printf '0 out 1 a\r'; sleep 0.2; printf 'b\n'; } | "$PROGRAM" --replay - > out 2>&1 || code=$?
test "$code" -eq 2 || fail "a stray CR exited with $code"

# Output that can't be written isn't a success.
if [ -w /dev/full ]; then
  for answers in '' --answers; do
    code=0
    echo '0 out 1 a' | "$PROGRAM" --replay - $answers > /dev/full 2> out || code=$?
    test "$code" -eq 3 || fail "lost output exited with $code"
  done
fi
