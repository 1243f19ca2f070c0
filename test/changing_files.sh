#!/bin/sh
# Runs the built program while its source is pointed at the next day's folder.
set -eu
. "$(dirname "$0")/strace.inc"

needs_strace

for day in 14 15; do
  mkdir $day
  echo "Summit wind for the ${day}th" > $day/summit.txt
  echo "{\"bundles\": [{\"place\": \"everest\", \"day\": \"2027-05-$day\", \"essential\": true,
    \"issued\": \"2027-05-13T06:00:00Z\", \"full\": [\"summit.txt\"]}]}" > $day/bundles.json
done

mkdir out
ln -s 14 today
strace -f --seccomp-bpf -o /dev/null -e trace=fsync -e inject=fsync:delay_exit=1000000 \
  "$PROGRAM" today out --within 60s &

# The run has begun its first sync.
for _ in $(seq 500); do
  if [ -n "$(ls -A out)" ]; then break; fi
  sleep 0.02
done
ln -sfn 15 today

code=0
wait $! || code=$?
test "$(ls -A out)" = NOTE.txt
test "$code" = 1
grep -qx -- '- ESSENTIAL everest forecast for 2027-05-14: its files changed during the copy.' \
  out/NOTE.txt
