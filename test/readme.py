#!/usr/bin/env python3
# Runs each command that README.md shows after a $, in order, and compares what it prints.
import os
import pathlib
import re
import shutil
import subprocess
import sys

project = pathlib.Path(__file__).resolve().parent.parent
shutil.copytree(project / "example", "example")
os.mkdir("tmp")
examples = re.findall(r"^    \$ (.*)\n((?:    .*\n)*)", (project / "README.md").read_text(), re.M)
assert len(examples) == 4, examples

with subprocess.Popen([sys.executable, "example/server.py", os.environ["PORT"]], stdout=subprocess.PIPE) as server:
    try:
        assert server.stdout.readline().startswith(b"listening")
        for command, shown in examples:
            command = command.replace("tmp/main", '"$PROGRAM"').replace(":8080", ":$PORT")
            run = subprocess.run(
                command, shell=True, stdout=subprocess.PIPE, stderr=subprocess.STDOUT, text=True, timeout=60
            )
            assert run.stdout == re.sub(r"^    ", "", shown, flags=re.M), f"{command}\n{run.stdout}"
    finally:
        server.kill()
