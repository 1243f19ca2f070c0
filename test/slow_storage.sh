#!/bin/sh
# Runs the built program on a real disk, while strace delays its system calls.
set -eu
. "$(dirname "$0")/strace.inc"

needs_strace

mkdir in
truncate -s 100G in/huge
head -c 100000 /dev/urandom > in/small
cat > in/bundles.json <<'JSON'
{"bundles": [
  {"place": "k2", "day": "2027-05-14", "issued": "2027-05-13T06:00:00Z", "essential": true,
   "full": ["huge"], "reduced": ["small"]},
  {"place": "lhotse", "day": "2027-05-14", "issued": "2027-05-13T06:00:00Z", "full": ["huge"]}
]}
JSON

# Copies for $3 seconds, while the calls in $1 are delayed as $2 says. A call that strace is
# holding can't be killed, so the program counts as finished when it prints its last line.
copy_with_delay() {
  rm -rf out
  mkdir out
  started=$(date +%s%3N)
  strace -f -o /dev/null -e "trace=$1" -e "inject=$1:$2" "$PROGRAM" in out --within "$3s" 2>&1 |
    while IFS= read -r line; do echo "$(($(date +%s%3N) - started)) $line"; done |
    grep -v '^[0-9]* strace:' > log
  cat log
  test "$(tail -n 1 log | cut -d ' ' -f 1)" -lt $(($3 * 1000 + 1500))
}

echo "Slow syncs leave time for the reduced version and the note."
copy_with_delay fsync,fdatasync delay_exit=200000 12
cmp in/small out/2027-05-14_k2_forecast_issued-2027-05-13T060000Z_reduced/small
grep -q 'lhotse forecast for 2027-05-14: not enough time' out/NOTE.txt
test "$(ls -A out | wc -l)" = 2

echo "Syncs that become slow midway leave time for the note."
copy_with_delay fsync,fdatasync delay_exit=700000:when=20+ 15
grep -q 'lhotse forecast for 2027-05-14: not enough time' out/NOTE.txt
test "$(ls -A out | wc -l)" = 2

for calls in fsync,fdatasync pwrite64 renameat,renameat2; do
  echo "A call that hangs doesn't hold the program past its deadline: $calls."
  copy_with_delay "$calls" delay_enter=6000000 2
  grep -q "didn't answer in time" log
done
