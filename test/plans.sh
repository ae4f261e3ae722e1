#!/bin/sh
# Runs $PROGRAM on a tilted scan among 200 plans of over 5,000 triangles, and against the largest
# plan. It runs in an empty folder.
set -eu
here=$(dirname "$0")

# take_in NAME: drops the scan, and waits up to 20 seconds for it to be archived.
take_in() {
  cp scan "drop/$1"
  for _ in $(seq 200); do
    if test -e "archive/$1"; then return; fi
    sleep 0.1
  done
  cat log
  exit 1
}

# has_line NAME PLAN 24000.000,23987.726,1597.452,1609.726,6.7,6.7,0.0
has_line() {
  hashes=$(sha256sum scan "plans/$2" | cut -d' ' -f1 | paste -sd,)
  grep -qxF "$1,$2,$3,$hashes" overbreak.csv || { cat overbreak.csv log; exit 1; }
}

python3 "$here/make_scan.py" > scan
mkdir drop plans

# They're 2 m apart, so 15 of them overlap the stope, and 8 of those fit it.
seq 2 2 400 | xargs -P 4 -I EAST sh -c 'python3 "$0" EAST 21 > plans/EAST.obj' "$here/make_plan.py"
mkfifo plans/pipe.obj

set -- --drop drop --archive archive --rejects rejects --report report.csv --plans plans
"$PROGRAM" "$@" --overbreak overbreak.csv 2> log &
intake=$!
trap 'kill $intake; rm -rf plans' EXIT
take_in a.cav
has_line a.cav 2.obj 24000.000,23987.726,1597.452,1609.726,6.7,6.7,0.0

# The same block gives the same figures, however finely it's cut.
rm plans/*
python3 "$here/make_plan.py" 2 214 > plans/largest.obj
size=$(wc -c < plans/largest.obj)
head -c $((20000000 - size)) /dev/zero | tr '\0' '#' >> plans/largest.obj
truncate -s 100G plans/sparse.obj
take_in b.cav
has_line b.cav largest.obj 24000.000,23987.726,1597.452,1609.726,6.7,6.7,0.0
grep -q "sparse.obj.*over 20 MB" log
test "$(wc -l < report.csv)" = 2

ln report.csv hard-link.csv
status=0
"$PROGRAM" "$@" --overbreak hard-link.csv 2> second.log || status=$?
test $status = 2
