#!/bin/sh
# Runs the built program on two bundles, with damage of each kind, and compares its
# checksums with sha256sum's.
set -eu
. "$(dirname "$0")/strace.inc"

forecast=2027-05-14_everest_forecast_issued-2027-05-13T
clouds=2027-05-14_everest_clouds_issued-2027-05-13T053000Z_full
full=${forecast}060000Z_full
older=${forecast}000000Z_full
sums=out/$full/SHA256SUMS.txt

entry() { echo "{\"place\": \"everest\", \"day\": \"2027-05-14\", $1}"; }
issued='"issued": "2027-05-13T06:00:00Z"'
forecast_entry=$(entry "$issued"', "essential": true, "priority": 10,
  "full": ["summit.txt", "wind/300hpa.grib"], "reduced": ["summit.txt"]')
clouds_entry=$(entry '"topic": "clouds", "issued": "2027-05-13T05:30:00Z", "full": ["satellite.png"]')
list() { echo "{\"bundles\": [$1]}" > today/bundles.json; }

exits_with() {
  expected=$1 code=0
  shift
  "$PROGRAM" "$@" > log 2>&1 || code=$?
  cat log
  test "$code" = "$expected"
}

run() { exits_with "$1" today out --within 10s; }
snapshot() { find "$@" -printf '%p %y %s %i %T@ %C@\n' | sort; }
passes_sha256sum() { (cd "out/$1" && sha256sum -c --strict SHA256SUMS.txt); }

start() {
  rm -rf today out
  mkdir -p today/wind out
  echo 'Summit wind 115 km/h' > today/summit.txt
  printf abc > today/wind/300hpa.grib
  echo clouds > today/satellite.png
  list "$forecast_entry, $clouds_entry"
  run 0
}

check_says() {
  before=$(snapshot out)
  exits_with "$1" --check out
  test "$(cat log)" = "$clouds: ok.
$full: $2.
$((2 - $1)) of 2 ok."
  test "$(snapshot out)" = "$before"
}

expect_plain_note() {
  test "$(tail -n +2 out/NOTE.txt)" = 'Bundles here: 2 of 2. Nothing was omitted.'
}

expect_nothing_sent() {
  before=$(snapshot out/2027*)
  run 0
  test "$(snapshot out/2027*)" = "$before"
  expect_plain_note
}

expect_sent_again() {
  check_says 1 "damaged: $1"
  run 0
  check_says 0 ok
  cmp today/summit.txt out/$full/summit.txt
  test "$(ls -A out | wc -l)" = 3
  expect_plain_note
}

echo "A bundle's checksums pass sha256sum and --check, even with a stray file beside them."
start
cmp $sums - <<'SUMS'
# files: 2
61f78ef4dd6a9adb773aeb202ecc0b222e3f824a29ad1c6a735acb07482685b3  summit.txt
ba7816bf8f01cfea414140de5dae2223b00361a396177a9cb410ff61f20015ad  wind/300hpa.grib
SUMS
for _ in plain stray; do
  passes_sha256sum $full
  chmod -R a-w out
  check_says 0 ok
  chmod -R u+w out
  expect_nothing_sent
  touch out/$full/.DS_Store
done

echo "A file that has been cut or changed is noticed, and sent again."
for text in 'Summit wind 11' 'Summit wind 015 km/h\n'; do
  printf "$text" > out/$full/summit.txt
  expect_sent_again summit.txt
done

echo "So is a link or a named pipe in a file's place."
for name in summit.txt SHA256SUMS.txt; do
  mv out/$full/$name moved
  ln -s ../../moved out/$full/$name
  expect_sent_again $name
  rm out/$full/$name
  mkfifo out/$full/$name
  expect_sent_again $name
done

echo "So are damaged checksums, but a folder with none goes by its files' names."
for change in '3d' 'd' 's|summit.txt|../NOTE.txt|'; do
  sed -i "$change" $sums
  expect_sent_again SHA256SUMS.txt
done
rm $sums
check_says 1 'no checksums'
expect_nothing_sent

echo "An older forecast stays beside a damaged one that can't be sent again."
start
cp -r out/$full out/$older
printf 'Summit wind 11' > out/$full/summit.txt
rm today/summit.txt
before=$(snapshot out/2027*)
run 1
grep -qx 'Bundles here: 1 of 2.' out/NOTE.txt
grep -A 1 -x OMITTED out/NOTE.txt | grep -q 'The one here is OLDER, issued 2027-05-13 00:00 UTC.$'
test "$(tail -n 1 out/NOTE.txt)" = "- $full: damaged."
list "$clouds_entry"
run 0
test "$(tail -n +2 out/NOTE.txt)" = 'Bundles here: 1 of 1. Nothing was omitted.'
test "$(snapshot out/2027*)" = "$before"

echo "A list can't use the checksums' name at a bundle's top, but any other name will do."
start
before=$(snapshot out)
touch today/sha256sums.TXT
list "$(entry "$issued"', "topic": "odd", "full": ["summit.txt", "sha256sums.TXT"]')"
run 2
grep -q 'kept for the checksums' log
test "$(snapshot out)" = "$before"

touch today/empty
for name in wind/SHA256SUMS.txt 'a\\b' 'a\nb' 'a\r' -; do echo x > "today/$(printf -- "$name")"; done
printf '{"bundles": [{"place": "k2", "day": "2027-05-14", %s, "full": [%s]}]}' "$issued" \
  '"wind/SHA256SUMS.txt", "empty", "a\\b", "a\nb", "a\r", "-"' > today/bundles.json
run 0
passes_sha256sum 2027-05-14_k2_forecast_issued-2027-05-13T060000Z_full < /dev/null
exits_with 0 --check out
test "$(tail -n 1 log)" = '3 of 3 ok.'

echo "A check needs bundles, a folder that exists and no deadline."
mkdir empty
exits_with 1 --check empty
test "$(cat log)" = '0 of 0 ok.'
exits_with 2 --check nowhere
exits_with 2 --check out --within 10s

echo "A file that can't be read is damaged too, and one that never returns leaves time for the note."
needs_strace

with_reads() {
  fault=$1
  shift
  strace -f -o /dev/null -P "$(pwd -P)/out/$full/summit.txt" -e "inject=pread64,preadv2:$fault" \
    "$PROGRAM" "$@" > log
}

start
with_reads error=EIO --check out || test $? = 1
grep -qx "$full: damaged: summit.txt." log
with_reads error=EIO today out --within 10s
grep -q 'delivered everest forecast .* (full)' log
expect_plain_note

rm -r out/$clouds
with_reads delay_enter=9000000 today out --within 8s
grep -qx 'Bundles here: 2 of 2. Nothing was omitted.' out/NOTE.txt
test "$(tail -n 2 out/NOTE.txt)" = 'NOT CHECKED
- ESSENTIAL everest forecast for 2027-05-14: not enough time.'
