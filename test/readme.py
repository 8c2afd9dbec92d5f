#!/usr/bin/env python3
"""Runs README.md's examples with the built program, $PROGRAM, and compares what they print."""
import os
import pathlib
import re
import subprocess

project = pathlib.Path(__file__).resolve().parent.parent
readme = (project / "README.md").read_text(encoding="utf-8")

os.symlink(project / "examples", "examples")
os.mkdir("tmp")
os.symlink(os.environ["PROGRAM"], "tmp/escape")

plan = (project / "examples" / "shop.plan").read_text(encoding="utf-8")
assert f"```\n{plan}```\n" in readme, "README.md doesn't show examples/shop.plan as it is"

# An example is an indented command, with its output in the block that follows.
examples = re.findall(r"^    (.*tmp/escape.*)\n\n```\n((?s:.*?))```", readme, re.M)
assert len(examples) == 2, examples
for command, shown in examples:
    done = subprocess.run(command, shell=True, capture_output=True, text=True, timeout=30)
    assert (done.returncode, done.stdout, done.stderr) == (1, shown, ""), done
