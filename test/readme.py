#!/usr/bin/env python3
"""Runs the example in README.md with the built program, and compares what each step prints."""
import os, pathlib, re, subprocess

readme = (pathlib.Path(__file__).resolve().parent.parent / "README.md").read_text(encoding="utf-8")
steps = re.findall(r"^```sh\n(.*?)^```\n.*?^```text\n(.*?)^```$", readme, re.M | re.S)
assert len(steps) == 4, "the example should survey, plan, apply and undo"

os.mkdir("bin")
os.symlink(os.environ["PROGRAM"], "bin/reunite")
os.environ["PATH"] = os.path.abspath("bin") + os.pathsep + os.environ["PATH"]
for commands, shown in steps:
    printed = subprocess.run(["bash", "-ec", commands], check=True, stdout=subprocess.PIPE, encoding="utf-8").stdout
    assert printed == shown, f"{commands}printed:\n{printed}"
