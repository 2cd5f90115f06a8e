#!/usr/bin/env python3
"""Runs each program in README.md, and checks that it prints the block that follows it."""

import os
import re
import subprocess
import sys
import tempfile

with open("README.md", encoding="utf-8") as readme:
    text = readme.read()
examples = re.findall(r"```stet\n([^`]*)```\nThat prints:\n```svg\n([^`]*)```", text)
assert len(examples) == text.count("```stet") > 0, "every example has to show what it prints"

os.makedirs("tmp", exist_ok=True)
wrong = 0
for program, shown in examples:
    with tempfile.TemporaryDirectory(dir="tmp", prefix="example_") as folder:
        path = os.path.join(folder, "main.stet")
        with open(path, "w", encoding="utf-8") as file:
            # Inside its own folder, the package has no scope.
            file.write(program.replace("import local/drawing", "import drawing"))
        run = subprocess.run(["stet", "run", path], capture_output=True, text=True)
    if run.returncode != 0 or run.stdout.rstrip("\n") != shown.rstrip("\n"):
        wrong += 1
        print(f"{program}printed:\n{run.stdout}{run.stderr}")
print(f"{len(examples)} examples, {wrong} wrong")
sys.exit(1 if wrong else 0)
