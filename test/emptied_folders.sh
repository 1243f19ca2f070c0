#!/bin/sh
# Runs the built program on two bundles, after a sender has left folders without files.
set -eu

mkdir -p today/wind out
echo 'Summit wind 20 kt' > today/summit.txt
echo 'grib' > today/wind/300hpa.grib
echo 'clouds' > today/satellite.png
cat > today/bundles.json <<'JSON'
{"bundles": [
  {"place": "everest", "day": "2027-05-14", "issued": "2027-05-13T06:00:00Z",
   "essential": true, "priority": 10,
   "full": ["summit.txt", "wind/300hpa.grib"], "reduced": ["summit.txt"]},
  {"place": "everest", "day": "2027-05-14", "topic": "clouds", "issued": "2027-05-13T05:30:00Z",
   "full": ["satellite.png"]}
]}
JSON

forecast=2027-05-14_everest_forecast_issued-2027-05-13T
clouds=2027-05-14_everest_clouds_issued-2027-05-13T053000Z_full
full=${forecast}060000Z_full

run() { "$PROGRAM" today out --within 10s; }

expect_both_whole() {
  cmp today/summit.txt out/$full/summit.txt
  cmp today/wind/300hpa.grib out/$full/wind/300hpa.grib
  cmp today/satellite.png out/$clouds/satellite.png
}

run
for deleted in '*' summit.txt; do
  find out -type f -name "$deleted" -delete
  run
  expect_both_whole
  test "$(ls -A out | wc -l)" = 3
  test "$(tail -n +2 out/NOTE.txt)" = 'Bundles here: 2 of 2. Nothing was omitted.'
done

echo "An empty folder with a later issue time is only named in the note."
mkdir out/${forecast}120000Z_full
run
expect_both_whole
test "$(tail -n 2 out/NOTE.txt)" = "IGNORE THESE FOLDERS IF THEY ARE HERE
- ${forecast}120000Z_full: incomplete."
rmdir out/${forecast}120000Z_full

echo "An incomplete folder that can't be replaced is left as it is."
mv today/summit.txt summit.txt
rm out/$full/summit.txt
code=0
run || code=$?
test "$code" = 1
cmp today/wind/300hpa.grib out/$full/wind/300hpa.grib
grep -q 'Bundles here: 1 of 2.' out/NOTE.txt
test "$(tail -n 1 out/NOTE.txt)" = "- $full: incomplete."

echo "It goes once the reduced version is there."
mv summit.txt today/summit.txt
rm today/wind/300hpa.grib
run
cmp today/summit.txt out/${forecast}060000Z_reduced/summit.txt
test ! -e out/$full
grep -q 'REDUCED VERSION ONLY' out/NOTE.txt
