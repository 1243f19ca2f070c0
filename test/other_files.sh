#!/bin/sh
# Runs the built program beside many files that don't matter, while strace delays its system calls.
set -eu
. "$(dirname "$0")/strace.inc"

needs_strace

issue='"place": "everest", "day": "2027-05-14", "issued": "2027-05-13T06:00:00Z"'
forecast=out/2027-05-14_everest_forecast_issued-2027-05-13T060000Z_full

mkdir -p today/wind out
head -c 6000 /dev/urandom > today/summit.txt
for chart in $(seq 40); do head -c 100000 /dev/urandom > today/wind/$chart.grib; done

# Runs for $1 seconds with syncs of 10 ms. The other arguments are for strace.
run() {
  seconds=$1
  shift
  started=$(date +%s%3N)
  strace -f --seccomp-bpf -o /dev/null -e trace=fsync,unlinkat -e inject=fsync:delay_exit=10000 \
    "$@" "$PROGRAM" today out --within "${seconds}s"
  test $(($(date +%s%3N) - started)) -lt $((seconds * 1000 + 500))
}

echo "Yesterday's unfinished tiles cost neither the forecast, the note nor the exit code."
echo "{\"bundles\": [{$issue, \"essential\": true, \"full\": [\"summit.txt\", \"wind/\"]}]}" \
  > today/bundles.json
mkdir -p out/.unfinished-0123abcd/clouds/tiles
seq -f 'out/.unfinished-0123abcd/clouds/tiles/%g' 5000 | xargs touch
run 10 -e inject=unlinkat:delay_exit=20000
test $(($(date -r $forecast/SHA256SUMS.txt +%s%3N) - started)) -lt 5000
test "$(tail -n +2 out/NOTE.txt)" = 'Bundles here: 1 of 1. Nothing was omitted.'
test "$(find out/.unfinished-* -type f | wc -l)" -lt 5000

echo "A run that has the time clears them."
"$PROGRAM" today out --within 30s
test "$(ls -A out | wc -l)" = 2

echo "Nor does the forecast wait for a look through a huge optional folder."
rm -r out/*
mkdir today/tiles
seq -f 'today/tiles/%g' 100000 | xargs touch
echo "{\"bundles\": [{$issue, \"essential\": true, \"full\": [\"summit.txt\"]},
  {$issue, \"topic\": \"clouds\", \"full\": [\"tiles/\"]}]}" > today/bundles.json
run 5
test $(($(date -r $forecast/SHA256SUMS.txt +%s%3N) - started)) -lt 2000
test "$(tail -n +2 out/NOTE.txt)" = 'Bundles here: 1 of 2.

OMITTED
- everest clouds for 2027-05-14: not enough time.'
