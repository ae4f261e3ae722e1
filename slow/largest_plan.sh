#!/bin/sh
# Runs the largest scan against a plan of nearly 20 MB, which takes too long for the gate:
#     stet build && sh slow/largest_plan.sh
set -eu
top=$(cd "$(dirname "$0")/.." && pwd)
site=$(mktemp -d)
cd "$site"
mkdir drop plans
python3 "$top/test/make_plan.py" 0 214 > plans/largest.obj

# A sphere with a radius of 10 m, whose middle is 5 m above the plan's floor.
PYTHONPATH=$top/test python3 - > drop/largest.cav <<'END'
import scan_file, sys
middle = (512_005_000, 7_250_002_000, -830_000)
scan_file.write_largest(sys.stdout.buffer, [[10_000] * scan_file.MAX_READINGS], middle)
END

"$top/tmp/main" --drop drop --archive archive --rejects rejects --report report.csv \
  --plans plans --overbreak overbreak.csv &
intake=$!
trap 'kill $intake; rm -rf "$site"' EXIT
for _ in $(seq 600); do
  if test -e archive/largest.cav; then break; fi
  sleep 1
done

# The cap that's under the floor holds 654.498 m3.
grep '^largest.cav,largest.obj,24000.000,4188.787,654.49[78],20465.71.,2.7,85.3,0.0,' overbreak.csv
