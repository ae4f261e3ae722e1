#!/bin/sh
# Runs the largest scan that the format allows through $PROGRAM, and a file that's far larger.
set -eu

mkdir drop
python3 - > drop/largest.cav <<'END'
import struct, sys
out = sys.stdout.buffer
out.write(struct.pack("<4sHH3q3i", b"CAVS", 1, 65535, 0, 0, 0, 0, 0, 0))
sphere = struct.pack("<I", 10_000) * 65535
for polar in range(1801):
    out.write(struct.pack("<HH", polar, polar) + sphere)
out.write(struct.pack("<4sII", b"CEND", 472_121_400, 1801))
END
truncate -s 100G drop/sparse.cav

"$PROGRAM" --drop drop --archive archive --rejects rejects --report report.csv &
intake=$!
trap 'kill $intake; rm -rf drop archive rejects' EXIT
for _ in $(seq 1200); do
  if test -e rejects/sparse.cav; then break; fi
  sleep 0.1
done

# A sphere with a radius of 10 m holds 4188.790 m3.
test -e rejects/sparse.cav
test -e archive/largest.cav
grep -q '^largest.cav,4188.787,-10.000,-10.000,-10.000,10.000,10.000,10.000,' report.csv
