#!/usr/bin/env python3
# Runs each of README.md's examples that uses the stand-in services, twice, and compares what it
# prints with the block after it. The built program, $PROGRAM, takes the place of `stet build`.
import os
import pathlib
import re
import subprocess
import textwrap

project = pathlib.Path(__file__).resolve().parent.parent
os.mkdir("tmp")
os.symlink(os.environ["PROGRAM"], "tmp/main")
os.symlink(project / "demo", "demo")

readme = (project / "README.md").read_text(encoding="utf-8")
blocks = [textwrap.dedent(block) for block in re.findall(r"(?:^    .*\n)+", readme, re.MULTILINE)]
examples = [pair for pair in zip(blocks, blocks[1:]) if "demo/with_services.py" in pair[0]]
assert examples

for commands, expected in examples:
    for _ in range(2):
        script = commands.replace("stet build\n", "")
        run = subprocess.run(["sh", "-e"], input=script, capture_output=True, text=True, timeout=60)
        assert run.stdout == expected and run.stderr == "", (commands, run.stdout, run.stderr)
        assert run.returncode == (1 if "needs a person" in expected else 0), commands
