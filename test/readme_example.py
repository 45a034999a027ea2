#!/usr/bin/env python3
"""Runs README.md's example twice on one database. It has to print just what its comments show."""
import os
import pathlib
import shutil
import subprocess
import sys

sys.dont_write_bytecode = True
sys.path.insert(0, os.path.join(os.path.dirname(__file__), "lib"))
from service import TOKEN, running

if not all(shutil.which(tool) for tool in ("bash", "curl", "jq")):
    pathlib.Path(os.environ["SKIP_FILE"]).write_text("the example needs bash, curl and jq")
    sys.exit()

readme = (pathlib.Path(__file__).parent.parent / "README.md").read_text()
section = readme.split("\n## Try it\n")[1].split("\n## ")[0]
lines = [line[4:] for line in section.splitlines() if line.startswith("    ")]
shown = [line[2:] for line in lines if line.startswith("# ")]
script = "\n".join(lines).replace(":8080", f":{os.environ['PORT']}")
assert shown

with running():
    for _ in range(2):
        printed = subprocess.check_output(
            ["bash", "-euo", "pipefail", "-c", script], env={**os.environ, "ADMIN_TOKEN": TOKEN}, text=True
        )
        assert printed.splitlines() == shown, printed
