"""Writes a city's two files in the working folder, and runs the built program on them."""

import os
import subprocess
import time
from dataclasses import dataclass
from pathlib import Path


@dataclass(frozen=True)
class Run:
    command: str
    exit_code: int
    stdout: str
    stderr: str
    seconds: float

    def summary(self):
        return f"{self.command}: {self.seconds:.1f} s, {len(self.stdout)} characters"


def write(names, lines, walks, notices):
    """Takes names by station code, shorthand.Lines by name, (a, b, minutes) walks and shorthand."""
    records = [f"station {code} {name}" for code, name in names.items()]
    records += [f"line {name} {line.heading} {' '.join(line.stations)}" for name, line in lines.items()]
    records += [f"walk {a} {b} {minutes}" for a, b, minutes in walks]
    Path("network").write_text("\n".join(records))
    Path("notices").write_text("\n".join(notices))


def run(command):
    """Runs and times one of the program's commands, on the files that were last written."""
    arguments = [os.environ["PROGRAM"], command, "network", "notices"]
    began = time.monotonic()
    result = subprocess.run(arguments, capture_output=True, text=True)
    return Run(command, result.returncode, result.stdout, result.stderr, time.monotonic() - began)
