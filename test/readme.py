#!/usr/bin/env python3
"""Runs each example in README.md through a shell, as a reader would, with the built program,
$PROGRAM. It has to print just what's shown."""
import pathlib
import re
import subprocess

readme = (pathlib.Path(__file__).parent.parent / "README.md").read_text()
examples = re.findall(r"^```sh\n([^`]*)```\n\nIt prints:\n\n```\n([^`]*)```$", readme, re.M)
assert len(examples) == readme.count("```sh") > 0

for example, shown in examples:
    command = example.replace("tmp/spectral", '"$PROGRAM"')
    done = subprocess.run(command, shell=True, capture_output=True, text=True, timeout=300)
    assert (done.returncode, done.stdout, done.stderr) == (0, shown, ""), (command, done)
