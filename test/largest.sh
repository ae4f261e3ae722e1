#!/bin/sh
# Runs the largest scan that the format allows through $PROGRAM, whole and with next to no echoes,
# and a file that's far larger. Then it runs a dusty one with --despike.
set -eu

# sphere ECHOES [dusty]: writes a scan in which only the first ECHOES readings of each ring have an
# echo. If it's dusty, one reading in twenty is 0.4 m.
sphere() {
  PYTHONPATH=$(dirname "$0") python3 - "$@" <<'END'
import scan_file, sys
echoes = [400 if sys.argv[2:] and i % 20 == 0 else 10_000 for i in range(int(sys.argv[1]))]
scan_file.write_largest(sys.stdout.buffer, [echoes + [0] * (scan_file.MAX_READINGS - len(echoes))])
END
}

mkdir drop
sphere 65535 > drop/largest.cav
sphere 1 > drop/lossy.cav
truncate -s 100G drop/sparse.cav

"$PROGRAM" --drop drop --archive archive --rejects rejects --report report.csv &
intake=$!
trap 'kill $intake; rm -rf drop archive rejects' EXIT
for _ in $(seq 1200); do
  if test -e rejects/sparse.cav; then break; fi
  sleep 0.1
done

# A sphere with a radius of 10 m holds 4188.790 m3.
test -e rejects/sparse.cav
test -e archive/largest.cav
grep -q '^largest.cav,4188.787,-10.000,-10.000,-10.000,10.000,10.000,10.000,.*,0.0$' report.csv

# Its echoes are all to the east and a little north, so the box doesn't go west or south.
test -e archive/lossy.cav
grep -q '^lossy.cav,4188.787,0.000,0.000,-10.000,9.963,0.998,10.000,.*,100.0$' report.csv

kill $intake
wait $intake || true
rm archive/*
sphere 65535 dusty > drop/dusty.cav
"$PROGRAM" --drop drop --archive archive --rejects rejects --report report.csv --despike 2> log &
intake=$!
for _ in $(seq 1200); do
  if grep -q 'archived as' log; then break; fi
  sleep 0.1
done

# Each of the 1,801 rings has 3,277 strays.
grep -q '; strays: 5901877; archived as dusty.cav$' log
grep -q '^dusty.cav,4188.787,-10.000,-10.000,-10.000,10.000,10.000,10.000,.*,5.0$' report.csv
