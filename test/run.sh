#!/bin/sh
set -e
# Tests the built program, $PROGRAM, on a real file, a pipe, a full disk and a closed pipe.

cat > shop.json <<'JSON'
{"shifts": [
  {"id": "mon", "date": "2027-01-11", "from": "09:00", "to": "17:00", "holder": "ann"},
  {"id": "tue", "date": "2027-01-12", "from": "09:00", "to": "17:00", "holder": "bo"}],
 "people": [
  {"name": "ann", "rest_minutes": 660, "weekly_minutes": 480,
   "offers": [{"gives": "mon", "accepts": ["tue"]}]},
  {"name": "bo", "rest_minutes": 660, "weekly_minutes": 480,
   "offers": [{"gives": "tue", "accepts": ["mon"]}]}]}
JSON

"$PROGRAM" shop.json > from_file
grep -qF 'mon  bo   from ann, in ann#1' from_file
cat shop.json | "$PROGRAM" - > from_pipe
diff from_file from_pipe

code=0
"$PROGRAM" shop.json > /dev/full 2> errors || code=$?
test "$code" = 3
grep -qF 'the output is incomplete' errors

# The program gets its input only once the reader of its output has gone.
mkfifo input output
"$PROGRAM" - > output < input 2> errors &
: < output
cat shop.json > input
code=0
wait $! || code=$?
test "$code" = 3
grep -qF 'the output is incomplete' errors
