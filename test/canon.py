#!/usr/bin/env python3
"""Writes known works onto leaves, and expects the built program to give each chapter back exactly.

The collection is about as large as a Kangyur: 100 volumes of 300 leaves, and 150 MB of text.
"""
import os
import random
import subprocess
import time
from pathlib import Path

VOLUMES, LEAVES, LINES, SYLLABLES = 100, 300, 7, 30
rng = random.Random(1)
LETTERS = "ཀཁགངཅཆཇཉཏཐདནཔཕབམཙཚཛཞཟཡརལཤསཧ"
WORDS = [first + vowel + last + "་" for first in LETTERS for vowel in "ིེོུ" for last in "གངདནབམརལས"]

contents = ["work,chapter,title,from,to,opening,decided"]
expected = {}  # The lines of each work's file, apart from empty ones.
work, chapter = 0, 0


def begin_entry(volume, number):
    """Starts a work or a chapter, and returns its opening, which occurs nowhere else."""
    global work, chapter
    opening = f"༄༅། །ཨ་{len(contents)}་"
    if work == 0 or rng.random() < 0.2:
        work, chapter = work + 1, 0
        expected[work] = [f"# W{work}"]
    else:
        chapter += 1
        expected[work].append(f"## {chapter}")

    # Lost leaves are multiples of 50, and the range is as wide as it can be without one.
    low = number - number % 50 + 1
    contents.append(f"W{work},{chapter or ''},,v{volume}:{low},v{volume}:{low + 48},{opening},")
    return opening


def transcribe(volume, number, leaf):
    lines = [f"leaf {leaf}"]
    for label in (f"{side}.{line}" for side in "ab" for line in range(1, LINES + 1)):
        words = rng.choices(WORDS, k=SYLLABLES)
        if work == 0 or rng.random() < 0.012:
            cut = rng.randrange(SYLLABLES) if work else 0
            if cut:
                expected[work].append(f"[{leaf}{label}] {''.join(words[:cut])}")
            words.insert(cut, begin_entry(volume, number))
            syllable = f"/{cut + 1}" if cut else ""
            expected[work].append(f"[{leaf}{label}{syllable}] {''.join(words[cut:])}")
        else:
            expected[work].append(f"[{leaf}{label}] {''.join(words)}")
        lines.append(f"{label} {''.join(words)}")

    # File names say nothing about the order.
    Path(f"in/leaves/{rng.getrandbits(64):x}.txt").write_text("\n".join(lines), encoding="utf-8")


os.makedirs("in/leaves")
for volume in range(VOLUMES):
    for number in range(1, LEAVES + 1):
        if number % 50 == 0:
            expected[work].append(f"[v{volume}:{number} gap]")
            continue
        transcribe(volume, number, f"v{volume}:{number}")
        if number % 77 == 0:
            transcribe(volume, number, f"v{volume}:{number}~2")

listed = ["volume,last_leaf"] + [f"v{volume},{LEAVES}" for volume in range(VOLUMES)]
Path("in/volumes.csv").write_text("\n".join(listed), encoding="utf-8")
Path("in/contents.csv").write_text("\n".join(contents), encoding="utf-8")

started = time.monotonic()
subprocess.run([os.environ["PROGRAM"], "in", "out"], check=True)
print(f"{len(contents) - 1} boundaries in {time.monotonic() - started:.1f} s")

assert len(os.listdir("out/works")) == len(expected)
for name, lines in expected.items():
    written = Path(f"out/works/W{name}.txt").read_text(encoding="utf-8").split("\n")
    assert [line for line in written if line] == lines, f"work W{name} differs"
assert "[" not in Path("out/unassigned.txt").read_text(encoding="utf-8")
