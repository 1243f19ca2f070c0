#!/bin/sh
# Runs the built program on a real disk: a day's bundles, and then far more than a day's load.
set -eu

mkdir -p today/wind outgoing
echo 'Summit wind 20 kt' > today/summit.txt
head -c 50000000 /dev/urandom > today/wind/300hpa.grib
head -c 300000 /dev/urandom > today/satellite.png
cat > today/bundles.json <<'JSON'
{"bundles": [
  {"place": "everest", "day": "2027-05-14", "issued": "2027-05-13T06:00:00Z",
   "essential": true, "priority": 10,
   "full": ["summit.txt", "wind/300hpa.grib"], "reduced": ["summit.txt"]},
  {"place": "everest", "day": "2027-05-14", "topic": "clouds", "issued": "2027-05-13T05:30:00Z",
   "full": ["satellite.png"]}
]}
JSON

"$PROGRAM" today outgoing --within 4m
everest=outgoing/2027-05-14_everest_forecast_issued-2027-05-13T060000Z_full
cmp today/wind/300hpa.grib $everest/wind/300hpa.grib
grep -q 'Bundles here: 2 of 2. Nothing was omitted.' outgoing/NOTE.txt
test "$(ls -A outgoing | wc -l)" = 3

# A named pipe in place of a file would hang a plain copy.
rm -r today/satellite.png outgoing/*clouds*
mkfifo today/satellite.png
"$PROGRAM" today outgoing --within 4m
grep -q "everest clouds for 2027-05-14: its files couldn't be read" outgoing/NOTE.txt

mkdir many
for n in $(seq 500); do
  echo "{\"place\": \"camp-$n\", \"day\": \"2027-05-14\", \"issued\": \"2027-05-13T06:00:00Z\","
  echo " \"full\": [\"summit.txt\"]}"
  if [ "$n" -lt 500 ]; then echo ,; fi
done > entries
echo "{\"bundles\": [$(cat entries)]}" > today/bundles.json
"$PROGRAM" today many --within 4m > /dev/null
test "$(ls -A many | wc -l)" = 501

# The next day's issues replace them all.
sed -i 's/T06:00/T18:00/' today/bundles.json
"$PROGRAM" today many --within 4m > /dev/null
test "$(ls -A many | wc -l)" = 501
test "$(ls many | grep -c T180000Z)" = 500
