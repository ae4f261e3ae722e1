#!/bin/sh
# Runs $PROGRAM on a disk like NFS, where a scan takes the name of one that's just leaving. Such a
# disk refuses a rename that mustn't replace anything, and takes a while to make a hard link. The
# simulated disk never stops between that link and the removal, so this needs strace.
set -eu
if ! strace -o /dev/null true; then
  echo "skipped, as strace can't run here"
  exit
fi

PYTHONPATH=$(dirname "$0") python3 - "$PROGRAM" <<'END'
import os, scan_file, signal, subprocess, sys, time


def write_scan(path, millimeters):
    ranges = scan_file.pack_ranges([millimeters] * 4)
    with open(path, "wb") as out:
        scan_file.write(out, [(polar, 0, ranges) for polar in (0, 900, 1800)])


# It doesn't sleep, since the moment lasts only a few milliseconds.
def wait_until(is_done):
    deadline = time.monotonic() + 20
    while not is_done():
        assert time.monotonic() < deadline, open("log").read()


def archived():
    return len(os.listdir("archive"))


os.mkdir("drop")
os.mkdir("archive")
share = "strace -f -o /dev/null -e inject=renameat2:error=EINVAL -e inject=linkat:delay_exit=2000"
options = "--drop drop --archive archive --rejects rejects --report report.csv"
command = [*share.split(), sys.argv[1], *options.split()]
intake = subprocess.Popen(command, stderr=open("log", "w"), start_new_session=True)
try:
    for pair in range(20):
        write_scan("drop/a.part", 3000 + pair)
        write_scan("drop/a.cav", 6000 + pair)
        wait_until(lambda: os.path.exists("drop/.cavity-intake/a.cav") or archived() > 2 * pair)
        os.rename("drop/a.part", "drop/a.cav")
        wait_until(lambda: open("log").read().count("archived as") == 2 * pair + 2)
finally:
    os.killpg(intake.pid, signal.SIGKILL)
    intake.wait()

lines = open("report.csv").readlines()[1:]
assert (len(lines), len(set(lines)), archived()) == (40, 40, 40), lines
END
