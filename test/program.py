"""Runs the built program, $PROGRAM, for the scripts here and in slow/, and reads a plan's table."""
import os
import re
import subprocess
from collections import namedtuple

# What the program printed for a site. One of the two is None.
Answer = namedtuple("Answer", "plan refusal")

# The place and the lengths are as they're printed. With no ranges, both ends are the tension.
Row = namedtuple("Row", "name place cut tight tension ends bags")

ROW = re.compile(r"^(\w+) +(\S+) +(\S+) m +(\S+) m +(\d+) kg(?: +(\d+)-(\d+) kg)? +(\d+)$", re.M)


def run(text, *flags):
    return subprocess.run([os.environ["PROGRAM"], *flags], input=text, capture_output=True, text=True)


def answer(text):
    """Plans a site, which has to get a plan or a refusal."""
    result = run(text)
    if result.returncode == 1 and result.stderr.startswith("No safe layout"):
        return Answer(None, result.stderr)

    assert result.returncode == 0, f"{result.stderr}\n{text}"
    return Answer(result.stdout, None)


def rope_table(plan):
    return [
        Row(name, place, cut, tight, int(tension), (int(low or tension), int(high or tension)), int(bags))
        for name, place, cut, tight, tension, low, high, bags in ROW.findall(plan)
    ]
