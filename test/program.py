"""Starts the built program, which $PROGRAM names."""
import os
import subprocess
import tempfile
from pathlib import Path

PATH = os.path.abspath(os.environ["PROGRAM"])


def run(rows, *options, timeout=None):
    """Puts the rows under a header, and passes them on standard input. The run has to succeed."""
    text = "".join(f"{row}\n" for row in ["language,word,meanings", *rows])
    done = subprocess.run([PATH, "-", *options], input=text, encoding="utf-8", capture_output=True, timeout=timeout)
    assert done.returncode == 0, done.stderr
    return done


def draw(rows, *options, timeout=None):
    """Saves every picture too. Returns what's printed, the warnings, and the contents of each file."""
    with tempfile.TemporaryDirectory(dir=".") as folder:
        done = run(rows, "--out", folder, "--sheet", f"{folder}/sheet.svg", *options, timeout=timeout)
        return done.stdout, done.stderr, {path.name: path.read_text("utf-8") for path in Path(folder).iterdir()}


def run_in_shell(script, folder):
    """The script names the program as "$0". The run may fail."""
    return subprocess.run(["sh", "-c", script, PATH], cwd=folder, capture_output=True)
