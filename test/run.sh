#!/bin/sh
# Tests the built program, $PROGRAM, with real files, events and signals. It runs in an empty folder.
set -eu

# wait_for TEST...: waits up to 20 seconds for the test to pass.
wait_for() {
  for _ in $(seq 200); do
    if "$@"; then return; fi
    sleep 0.1
  done
  echo "still not true: $*"
  cat log
  exit 1
}

# next_scan: puts a scan that's unlike any before it in the file `scan`.
rise=0
next_scan() {
  rm -f scan
  python3 "$(dirname "$0")/make_scan.py" $rise > scan
  rise=$((rise + 1))
}

next_scan
mkdir drop
cp scan drop/waiting.cav

set -- --drop drop --archive archive --rejects rejects --report report.csv --settle 1s
"$PROGRAM" "$@" 2> log &
intake=$!
trap 'kill $intake 2> /dev/null || true' EXIT
wait_for test -e archive/waiting.cav

# The volume is within 0.1% of the stope's, and each face of the box is within 2 mm.
awk -F, -v hash="$(sha256sum < scan | cut -d' ' -f1)" '
  function near(actual, expected, by) { return actual > expected - by && actual < expected + by }
  NR == 2 {
    is_right = $1 == "waiting.cav" && near($2, 24000, 24) && $9 == hash && $10 == "0.0"
    split("511990 7249992 -835 512020 7250012 -795", box, " ")
    for (i = 1; i <= 6; i++) is_right = is_right && near($(i + 2), box[i], 0.002)
  }
  END { exit !is_right }' report.csv || { cat report.csv; exit 1; }

# A file that's still open is left alone, even past the settle time.
next_scan
exec 3> drop/slow.cav
head -c 1000 scan >&3
head -c 1000 scan > drop/abandoned.cav
wait_for test -e rejects/abandoned.cav
test -e drop/slow.cav
tail -c +1001 scan >&3
exec 3>&-
wait_for cmp -s scan archive/slow.cav

{ head -c -4 scan; printf '\266\0\0\0'; } > drop/miscounted.cav
wait_for grep -q 'the trailer says 182 rings, but there are 181' log
{ printf x; cat scan; } > drop/long.cav
wait_for grep -q 'the trailer says 261420 bytes, but there are 261421' log
test "$(ls rejects | xargs)" = 'abandoned.cav long.cav miscounted.cav'

# A pipe mustn't block the intake. A file may arrive by a rename or a link, and have any name.
mkfifo drop/pipe
next_scan; cp scan drop/.new; mv drop/.new drop/renamed.cav
next_scan; ln scan drop/linked.cav
odd=$(printf 'a,"b"\n\377')
next_scan; cp scan "drop/$odd"
for name in renamed.cav linked.cav "$odd"; do wait_for test -e "archive/$name"; done
test "$(wc -l < report.csv)" = 6

# A scan under a temporary name waits for its rename, even past the settle time.
next_scan; cp scan drop/patient.cav.part
sleep 2
mv drop/patient.cav.part drop/patient.cav
wait_for test -e archive/patient.cav
grep -q '^patient.cav,' report.csv

# A scan that a crash left on its way out is taken in under its own name.
next_scan; cp scan drop/.held; mv drop/.held drop/.cavity-intake/held.cav
wait_for test -e archive/held.cav
grep -q '^held.cav,' report.csv

# Clearing the archive away doesn't stop the work.
rm -r archive
cp scan drop/later.cav
wait_for test -e archive/later.cav

if "$PROGRAM" "$@" 2> second.log; then echo "a second copy started"; exit 1; fi
grep -q 'another intake is watching' second.log

kill -TERM $intake
status=0
wait $intake || status=$?
trap - EXIT
test $status = 143  # This is how the shell reports SIGTERM.
