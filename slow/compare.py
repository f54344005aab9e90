#!/usr/bin/env python3
# Usage, from the project's top: slow/compare.py COMMIT
#
# Times the designs in slow/left_out.stet with the package as it was at COMMIT and as it is now, in
# turn. A count of work can't see what the processor's cache costs, so this goes by the clock. Run
# it by hand on an idle machine, where it takes about 20 minutes.
import re
import shutil
import subprocess
import sys
import tempfile
from collections import defaultdict
from statistics import median

PAIRS = 7
PROGRAM = "slow/left_out.stet"


def run(*command, **options):
    return subprocess.run(command, check=True, stdout=subprocess.PIPE, text=True, **options).stdout


def read_times(output):
    for line in output.splitlines():
        if found := re.fullmatch(r" +(.+?) +(\S+) s to make, (\S+) s to ask", line):
            yield f"{kind} {found[1]}, making", float(found[2])
            yield f"{kind} {found[1]}, asking", float(found[3])
        else:
            kind = line


[commit] = sys.argv[1:]
times = defaultdict(lambda: {"before": [], "now": []})
with tempfile.TemporaryDirectory() as folder:
    earlier = f"{folder}/earlier"
    run("git", "clone", "--quiet", ".", earlier)
    run("git", "checkout", "--quiet", run("git", "rev-parse", commit).strip(), cwd=earlier)
    shutil.copy(PROGRAM, f"{earlier}/{PROGRAM}")
    run("stet", "build", PROGRAM, "-o", f"{folder}/before", cwd=earlier)
    run("stet", "build", PROGRAM, "-o", f"{folder}/now")

    for pair in range(PAIRS):
        for version in ["before", "now"] if pair % 2 == 0 else ["now", "before"]:
            for job, seconds in read_times(run(f"{folder}/{version}")):
                times[job][version].append(seconds)

for job, runs in times.items():
    before, now = runs["before"], runs["now"]
    slower = sum(new > old for old, new in zip(before, now))
    medians = f"{median(before):5.2f} s before, {median(now):5.2f} s now"
    print(f"{job:28} {medians}, slower in {slower} of {PAIRS}")
