#!/bin/sh
# Runs the built program on a list that names a whole folder, with what only a real disk can hold.
set -eu

forecast=2027-05-14_everest_forecast_issued-2027-05-13T060000Z
full=out/${forecast}_full

start() {
  rm -rf today out secret
  mkdir -p today/wind/upper today/wind/.cache today/wind/spare out secret
  echo 'Summit wind 115 km/h' > today/summit.txt
  printf abc > today/wind/300hpa.grib
  touch today/wind/upper/200hpa.grib today/wind/.DS_Store today/wind/.cache/index today/windward.txt
  echo private > secret/diary
  cat > today/bundles.json <<'JSON'
{"bundles": [
  {"place": "everest", "day": "2027-05-14", "issued": "2027-05-13T06:00:00Z", "essential": true,
   "full": ["summit.txt", "wind/"], "reduced": ["summit.txt"]}
]}
JSON
}

# No run that leaves a forecast has anything to say on standard error, whatever links it meets.
run() {
  "$PROGRAM" today out --within "${1:-10s}" 2> errors
  if grep . errors; then exit 1; fi
}

# The full version is there with that many files, and a second run leaves it alone.
expect_full() {
  test "$(ls -A out | wc -l)" = 2
  test "$(head -n 1 $full/SHA256SUMS.txt)" = "# files: $1"
  test "$(find $full -type f -printf x | wc -c)" = $(($1 + 1))
  (cd $full && sha256sum -c --strict --quiet SHA256SUMS.txt)
  test "$("$PROGRAM" --check out | tail -n 1)" = '1 of 1 ok.'
  run 1m > log
  if grep copying log; then exit 1; fi
  test "$(tail -n +2 out/NOTE.txt)" = 'Bundles here: 1 of 1. Nothing was omitted.'
}

expect_reduced() {
  test "$(find out -type f | sort)" = "out/${forecast}_reduced/SHA256SUMS.txt
out/${forecast}_reduced/summit.txt
out/NOTE.txt"
  grep -qx -- "- ESSENTIAL everest forecast for 2027-05-14: its files couldn't be read." out/NOTE.txt
}

export LC_ALL=C

echo "Hidden names and empty subfolders are left out."
start
run
expect_full 3
test ! -e $full/wind/spare

echo "A link to a file in the source arrives as a regular file."
for target in ../summit.txt ../../today/summit.txt "$PWD/today/summit.txt"; do
  start
  ln -s "$target" today/wind/latest.txt
  run
  expect_full 4
  test ! -L $full/wind/latest.txt
  cmp today/summit.txt $full/wind/latest.txt
done

echo "Any other link costs the version, and so does a named pipe."
for target in ../../secret/diary ../../secret "$PWD/secret/diary" upper . nowhere odd; do
  start
  ln -s "$target" today/wind/odd
  run
  expect_reduced
done
start
mkfifo today/wind/upper/pipe
run
expect_reduced

start
ln -s ../secret today/way
sed -i 's|"wind/"|"way/diary"|' today/bundles.json
run
expect_reduced

echo "So does a listed folder that's a pipe, or a link that leads out of the source."
for make in mkfifo 'ln -s ../secret' "ln -s $PWD/secret"; do
  start
  rm -r today/wind
  $make today/wind
  run
  expect_reduced
done

echo "A file that comes after the delivery needs a later issue time, even if it's a dangling link."
for make in touch 'ln -s nowhere'; do
  start
  run
  $make today/wind/late.grib
  expect_full 3
  grep -q 'wind/late.grib.* a later issue time' log
done

echo "An outgoing folder in a listed one isn't sent into itself."
start
mkdir today/wind/out
run_inside() {
  sed -i "s/T[0-9]*:00:00Z/T$1:00:00Z/" today/bundles.json
  "$PROGRAM" today today/wind/out --within 10s > log 2>&1
}

for hour in 06 12; do
  run_inside $hour
  test "$(head -qn 1 today/wind/out/*/SHA256SUMS.txt)" = '# files: 3'
done

echo "The screen names a link that leads out of the source, and gives no advice about the program."
sed -i 's/, "reduced": .*]//' today/bundles.json
ln -s ../../secret/diary today/wind/far
code=0
run_inside 18 || code=$?
test "$code" = 1
grep -q "2027-05-14: its files couldn't be read" today/wind/out/NOTE.txt
grep -q 'wind/far' log
if grep stet log; then exit 1; fi

echo "No name in the folder gets the list refused."
start
for name in SHA256SUMS.txt 300HPA.grib 'a\\b' 'a\nb' 'caf\351' ' ' -; do
  echo x > "today/wind/$(printf -- "$name")"
done
run
expect_full 10

echo "Far more than a day's charts."
start
for level in $(seq 40); do
  mkdir today/wind/level-$level
  for chart in $(seq 50); do echo "$level $chart" > today/wind/level-$level/$chart.grib; done
done
run 4m
expect_full 2003
