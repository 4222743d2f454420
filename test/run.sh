#!/bin/sh
# Runs the built program, $PROGRAM, on real threads. It audits each run itself, and exits with 1 if
# a rule was broken.
set -eu
. "$(dirname "$0")/helpers.sh"

# Also checks that the slots add up, and that callers hold just what they haven't freed.
run_and_count() {
  run "$@"
  expect $(($(figure allocated) + $(figure cached) + $(figure free))) -eq "$(figure slots)"
  expect $(($(figure allocations) - $(figure frees))) -eq "$(figure allocated)"
}

run_and_count
expect "$(figure 'refused, as the device was full')" -eq 0
expect "$(figure 'allocations served locally')" -gt $(($(figure allocations) * 9 / 10))
expect "$(figure 'drawn partly used')" -gt 0
expect "$(figure 'recalls under pressure')" -gt 0

# With room to spare, only whole clusters are drawn.
run_and_count --fill 1 --operations 100000
expect "$(figure 'drawn partly used')" -eq 0

# The fill is kept even though each worker's share is only 4 slots.
run_and_count --workers 240 --slots 10000 --fill 10 --operations 5000
expect "$(figure 'most slots in a batch')" -eq 4
expect "$(figure allocated)" -ge 900
expect "$(figure allocated)" -le 1100

# A batch may be as large as the share, which is never less than 1.
run_and_count --workers 8 --slots 4096 --fill 20 --batch 102 --operations 1000
expect "$(figure 'most slots in a batch')" -eq 102
run_and_count --workers 240 --slots 10 --operations 100
expect "$(figure 'most slots in a batch')" -eq 1

# There are more workers than clusters, and they want more than there is.
run_and_count --workers 16 --slots 101 --cluster-size 8 --fill 150 --batch 3 --operations 20000
expect "$(figure 'refused, as the device was full')" -gt 0

# A crowd on a full device keeps going, and seldom takes every lock to be refused. The device is
# only sure to fill up if each worker's share is a whole slot, since less is freed again at once.
run_and_count --workers 240 --slots 10 --operations 3000
run_and_count --workers 240 --slots 10 --operations 3000 --fill 2400
expect "$(figure 'recalls under pressure')" -lt $(($(figure 'refused, as the device was full') / 4))

# So does one that keeps freeing slots, and racing to draw them again.
run_and_count --workers 240 --slots 1000 --cluster-size 8 --fill 300 --operations 2000

# On several cores, workers wait for a lock that they all use, and the report shows it. With one
# cluster, that's the lock of whichever cache has it.
if [ "$(nproc)" -gt 1 ]; then
  run_and_count --stripes 1 --cluster-size 1 --operations 200000
  expect "$(figure 'waits of 2 us or more')" -gt 0
  run_and_count --cluster-size 262144
  expect "$(figure 'own waits of 2 us or more')" -gt 0
fi

# The most workers, the smallest device, and a large one.
run_and_count --workers 240 --operations 5000 --fill 100
run_and_count --workers 255 --stripes 1 --operations 5000 --fill 100
run_and_count --slots 1 --operations 10000
run_and_count --slots 16777216 --operations 2000000

# The default operations bring a device to within 1% of its fill, whatever its size and workers.
expect_fill() {
  run_and_count --slots "$1" --workers "$2" --fill "$3"
  expect "$(figure allocated)" -ge $(($1 * ($3 - 1) / 100))
  expect "$(figure allocated)" -le $(($1 * ($3 + 1) / 100))
}

expect_fill 16777216 4 90
expect_fill 500000 1 90
expect_fill 1000000 3 98
expect_fill 4000000 7 50

# One worker's run depends only on the seed, apart from its timing.
run --workers 1 --seed 5 --operations 100000
sed -n '/^Clusters moved/,$p' out > first
run --workers 1 --seed 5 --operations 100000
sed -n '/^Clusters moved/,$p' out | diff first -
run --workers 1 --seed 6 --operations 100000
expect "$(sed -n '/^Clusters moved/,$p' out)" != "$(cat first)"

run --help
grep -q usage out

# A report that can't be written isn't a success.
if [ -w /dev/full ]; then
  code=0
  "$PROGRAM" --operations 1 > /dev/full 2> out || code=$?
  expect "$code" -eq 3
fi
