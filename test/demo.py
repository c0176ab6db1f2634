#!/usr/bin/env python3
"""Runs README.md's example, which has to print just what README.md shows."""
import os
import subprocess
import sys
import textwrap
from pathlib import Path

top = Path(__file__).resolve().parent.parent
port = os.environ["PORT"]
command = [os.environ["PROGRAM"], "--listen", f"127.0.0.1:{port}"]
with subprocess.Popen(command, stdout=subprocess.PIPE) as server:
    try:
        server.stdout.readline()  # It's listening now.
        demo = [sys.executable, top / "examples/demo.py", port]
        printed = subprocess.check_output(demo, text=True, timeout=60)
    finally:
        server.terminate()

shown = "\n\n" + textwrap.indent(printed, "    ") + "\n"
if shown not in (top / "README.md").read_text(encoding="utf-8"):
    sys.exit(f"README.md doesn't show what the example prints:\n{printed}")
