#!/usr/bin/env python3
"""Checks that the built program, $PROGRAM, prints just what README.md's examples show."""
import os
import re
import subprocess
from pathlib import Path

project = Path(__file__).resolve().parent.parent
readme = (project / "README.md").read_text(encoding="utf-8")
examples = re.findall(r"```console\n\$ (.*?)\n(.*?)```", readme, re.DOTALL)
assert examples

for command, shown in examples:
    words = [os.path.abspath(os.environ["PROGRAM"]) if word == "tmp/main" else word for word in command.split()]
    printed = subprocess.check_output(words, cwd=project, encoding="utf-8")
    assert printed == shown, f"{command} prints:\n{printed}"
