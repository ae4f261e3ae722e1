#!/bin/sh
# Checks that --despike at most doubles the time for the largest scan. It needs a quiet machine, so
# it isn't part of the gate:
#     stet build && sh slow/despike_time.sh
set -eu
top=$(cd "$(dirname "$0")/.." && pwd)
site=$(mktemp -d)
trap 'rm -rf "$site"' EXIT
cd "$site"

PYTHONPATH=$top/test python3 - "$top/tmp/main" <<'END'
import os, random, scan_file, subprocess, sys, time

# Strays at random are the slowest, both to find and to fill in.
random.seed(1)
patterns = [random.choices([400, 10_000, 500_000], k=scan_file.MAX_READINGS) for _ in range(7)]
with open("scan", "wb") as out:
    scan_file.write_largest(out, patterns)
os.mkdir("drop")


def seconds(*options):
    os.link("scan", "drop/scan")
    folders = "--drop drop --archive archive --rejects rejects --report report.csv".split()
    start = time.monotonic()
    with subprocess.Popen([sys.argv[1], *folders, *options], stderr=subprocess.PIPE) as intake:
        lines = [intake.stderr.readline() for _ in range(2)]
        taken = time.monotonic() - start
        intake.terminate()
    assert b"archived as" in lines[1], lines
    return taken


plain, despiked = map(min, zip(*[(seconds(), seconds("--despike")) for _ in range(3)]))
print(f"{plain:.1f} s without --despike, and {despiked:.1f} s with it")
sys.exit(despiked > 2 * plain)
END
