#!/bin/sh
# Runs the built program on an outgoing folder that has years of past forecasts in it.
set -eu
. "$(dirname "$0")/strace.inc"

mkdir in out
echo 'Summit wind 20 kt' > in/summit.txt
cat > in/bundles.json <<'JSON'
{"bundles": [{"place": "k2", "day": "2027-05-14", "issued": "2027-05-13T06:00:00Z",
              "essential": true, "full": ["summit.txt"]}]}
JSON

seq -f 'out/2027-04-01_camp-%g_forecast_issued-2027-03-31T060000Z_full' 60000 | xargs mkdir

started=$(date +%s%3N)
"$PROGRAM" in out --within 10s
echo "It took $(($(date +%s%3N) - started)) ms."
test $(($(date +%s%3N) - started)) -lt 10000
grep -q 'Bundles here: 1 of 1.' out/NOTE.txt
test "$(ls -A out | wc -l)" = 60002

echo "Nor is it slowed if half of them have an emptied later issue beside them, which all stay."
seq -f 'out/2027-04-01_camp-%g_forecast_issued-2027-03-31T120000Z_full' 30000 | xargs mkdir
started=$(date +%s%3N)
"$PROGRAM" in out --within 30s
echo "It took $(($(date +%s%3N) - started)) ms."
test $(($(date +%s%3N) - started)) -lt 10000
test "$(ls -A out | wc -l)" = 90002

echo "Slow lookups, as on a network mount, don't add up over them."
needs_strace

rm -r out/NOTE.txt out/*_k2_*
strace -f -o /dev/null -e trace=newfstatat,statx -e inject=newfstatat,statx:delay_enter=1000 \
  "$PROGRAM" in out --within 30s
grep -q 'Bundles here: 1 of 1.' out/NOTE.txt
