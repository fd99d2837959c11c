#!/bin/sh
set -e
# Tests the built program, $PROGRAM, on a real file, a pipe, a full disk and a closed pipe.

cat > shop.json <<'JSON'
{"shifts": [
  {"id": "mon", "date": "2027-01-11", "from": "09:00", "to": "17:00", "holder": "ann"},
  {"id": "tue", "date": "2027-01-12", "from": "09:00", "to": "17:00", "holder": "bo"}],
 "people": [
  {"name": "ann", "rest_minutes": 660, "weekly_minutes": 480,
   "offers": [{"gives": "mon", "accepts": ["tue"]}]},
  {"name": "bo", "rest_minutes": 660, "weekly_minutes": 480,
   "offers": [{"gives": "tue", "accepts": ["mon"]}]}]}
JSON

"$PROGRAM" shop.json > from_file
grep -qF 'mon  bo   from ann, in ann#1' from_file
cat shop.json | "$PROGRAM" - > from_pipe
diff from_file from_pipe

# This night lasts 540 minutes in London. Only the scenario's zone says so, and never the machine's.
sed 's/"2027-01-12", "from": "09:00", "to": "17:00"/"2027-10-30", "from": "22:00", "to": "06:00"/' \
  shop.json > night.json
TZ=Europe/London "$PROGRAM" night.json > no_zone
grep -qF '1 completed' no_zone
sed 's|^{|{"time_zone": "Europe/London", |' night.json | TZ=UTC "$PROGRAM" - > london
grep -qF 'tue would put ann over 480 minutes' london

for argument in shop.json --help; do
  code=0
  "$PROGRAM" "$argument" > /dev/full 2> errors || code=$?
  test "$code" = 3
  grep -qF 'the output is incomplete' errors
done

# The program gets its input only once the reader of its output has gone.
mkfifo input output
"$PROGRAM" - > output < input 2> errors &
: < output
cat shop.json > input
code=0
wait $! || code=$?
test "$code" = 3
grep -qF 'the output is incomplete' errors
