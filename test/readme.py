#!/usr/bin/env python3
# Runs each of README.md's examples in a new project, as a user would, and fails unless it prints
# the text that follows it there.
import re
import subprocess
import sys
import tempfile
from pathlib import Path

package = Path.cwd()
readme = (package / "README.md").read_text(encoding="utf-8")
examples = re.findall(r"```stet\n([^`]*)```\n```text\n([^`]*)```", readme)
if not examples or len(examples) != readme.count("```stet"):
    sys.exit("each example has to be followed by what it prints")

with tempfile.TemporaryDirectory() as work:
    user = Path(work) / "user"
    subprocess.run(["stet", "new", user, "tool", "empty"], check=True)
    subprocess.run(["stet", "add", package, "local/linalg"], cwd=user, check=True)

    for program, expected in examples:
        (user / "src/main.stet").write_text(program, encoding="utf-8")
        printed = subprocess.check_output(["stet", "run", "src/main.stet"], cwd=user, encoding="utf-8")
        if printed != expected:
            sys.exit(f"{program}\nprinted:\n{printed}\nbut README.md shows:\n{expected}")
