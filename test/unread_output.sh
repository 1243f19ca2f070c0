#!/bin/sh
# Runs the built program while nobody reads what it prints, as in a pager or after Ctrl-S.
set -eu
. "$(dirname "$0")/strace.inc"

# None of these can be read, so there's a long note to print, and an error to report.
mkdir in out
for n in $(seq 300); do
  echo "{\"place\": \"camp-$n\", \"day\": \"2027-05-14\", \"issued\": \"2027-05-13T06:00:00Z\","
  echo " \"essential\": true, \"full\": [\"missing\"]}"
  if [ "$n" -lt 300 ]; then echo ,; fi
done > entries
echo "{\"bundles\": [$(cat entries)]}" > in/bundles.json

mkfifo unread
exec 3<> unread
timeout 1 cat /dev/zero >&3 || true

started=$(date +%s%3N)
code=0
(timeout -s KILL 30 "$PROGRAM" in out --within 10s >&3 2>&3) || code=$?
echo "It exited with $code after $(($(date +%s%3N) - started)) ms."
test $(($(date +%s%3N) - started)) -lt 11000
test "$code" = 1
grep -q 'Bundles here: 0 of 300.' out/NOTE.txt
test "$(ls -A out)" = NOTE.txt

# What's printed to a file still comes out whole and in order.
"$PROGRAM" in out --within 10s > log 2>&1 || true
test "$(grep -c '^abandoning' log)" = 300
test "$(grep -c '^- ESSENTIAL' log)" = 300
test "$(tail -n 1 log)" = 'copy-before: an essential bundle was omitted'

echo "Lines that nobody reads don't use up the time for copying."
sed -i 's/missing/summit.txt/; s/"essential": true, //' in/bundles.json
sed -i '2s/"full"/"essential": true, "full"/; 3,$s/summit.txt/missing/' in/bundles.json
echo 'Summit wind 20 kt' > in/summit.txt
timeout -s KILL 30 "$PROGRAM" in out --within 5s >&3
grep -q 'Bundles here: 1 of 300.' out/NOTE.txt

echo "Nor does one of the runtime's own warnings, here about the note's permissions, delay the exit."
needs_strace fchmod:error=EPERM

with_warning() {
  chmod 644 out/NOTE.txt
  strace -f -o "$1" -ttt -e trace=fchmod,renameat,renameat2,exit_group -e inject=fchmod:error=EPERM \
    "$PROGRAM" in out --within 10s > /dev/null
}

with_warning /dev/null 2> log
grep -q 'fewer permissions' log
with_warning calls 2>&3
awk '/rename/ { noted = $2 } /exit_group/ { exit !($2 - noted < 1.5) }' calls
