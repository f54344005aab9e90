#!/usr/bin/env python3
# Fails if a job's work grows faster than README.md says when one of its sizes is doubled, or if
# left-out predictions cost over ten regressions. The work is counted by `stet eval --cost`, and not
# timed, so a busy machine can't change the answer.
import json
import subprocess
import sys

# Lower-order terms only make a ratio smaller. This allows for the number of sweeps varying.
SLACK = 1.05

# Each is a job in tests/work.tests, the size that's then doubled, and the power of it that's allowed.
JOBS = [
    *[(f"factor(:{job}, SIZE", 128, 3) for job in
      ["lu", "cholesky", "qr", "eigen", "eigenvalues", "svd", "singular_values", "product"]],
    *[(f"solve(:{solver}, SIZE, 1", 96, 2) for solver in ["lu", "cholesky", "qr", "svd"]],
    *[(f"solve(:{solver}, 8, SIZE", 500, 1) for solver in ["lu", "cholesky", "qr", "svd"]],
    ("fit_tall(SIZE", 2000, 1),
    *[(f"fit_dependent(SIZE, 5, {factor}", 2000, 1) for factor in ["1.0", "1e9"]],
    *[(f"fit_dependent(SIZE, SIZE, {factor}", 64, 3) for factor in ["1.0", "1e9"]],
    *[(f"regress(SIZE, 5, {copies}", 2000, 1) for copies in [1, 2]],
    *[(f"regress(SIZE, SIZE, {copies}", 64, 3) for copies in [1, 2]],
    # With fewer columns, their lengths are close enough for least_squares to use another method.
    ("regress(8, SIZE, 2", 1000, 1),
    ("predict(SIZE", 2000, 0),
    *[(f"leave_out(SIZE, {copies}", 2000, 1) for copies in [1, 2]],
    ("leave_out_lone_rows(SIZE", 64, 2),
    ("leave_out_lone_rows_with_shared_columns(SIZE", 64, 2),
    ("view(SIZE", 100, 0),
]

# Each is a design in tests/work.tests, and how many times its first column is there.
HIGH_LEVERAGE = [
    *[(design, copies) for copies in [1, 2] for design in
      ["lone_groups", "lone_groups_and_time", "nearly_square", "typos"]],
    ("huge_typos", 1),
    ("heavy_rows", 1),
]
MAX_REGRESSIONS = 10


def count_work(lines):
    command = ["stet", "eval", "tests/work.tests", "--cost", "--json", "--for", "10m", *lines]
    report = json.loads(subprocess.run(command, stdout=subprocess.PIPE).stdout)
    if not report["ok"] or len(report["lines"]) != len(lines):
        sys.exit(f"couldn't count the work: {report}")

    for line in report["lines"]:
        [case] = line["cases"]
        if case["ending"] != "finished" or case["results"]:
            sys.exit(f"{line['text']} didn't succeed: {case}")
        yield case["work"]


is_ok = True
for unit in ["0.0", "imaginary_unit"]:
    counts = count_work([
        f"{job.replace('SIZE', str(size))}, {unit}, {is_run})"
        for job, small, _ in JOBS for size in [small, 2 * small] for is_run in ["true", "false"]
    ])

    for job, _, power in JOBS:
        small, large = (next(counts) - next(counts) for _ in range(2))
        ratio, limit = large / small, SLACK * 2**power
        is_within = small > 0 and ratio <= limit
        print(f"{job}, {unit}): x{ratio:.2f}, {'within' if is_within else 'OVER'} x{limit:.2f}")
        is_ok = is_ok and is_within

    counts = count_work([
        f"high_leverage(:{design}, {copies}, {is_asked}, {unit}, {is_run})"
        for design, copies in HIGH_LEVERAGE
        for is_asked in ["false", "true"] for is_run in ["true", "false"]
    ])

    for design, copies in HIGH_LEVERAGE:
        making, asking = (next(counts) - next(counts) for _ in range(2))
        is_within = 0 < asking <= MAX_REGRESSIONS * making
        verdict = "within" if is_within else "OVER"
        print(f"{design}, {copies}, {unit}: x{asking / making:.2f}, {verdict} x{MAX_REGRESSIONS}")
        is_ok = is_ok and is_within

sys.exit(0 if is_ok else 1)
