#!/usr/bin/env python3
"""Writes known works onto leaves, and expects the built program to give each chapter back exactly.

The collection is about as large as a Kangyur: 100 volumes of 300 leaves, and 150 MB of text.
Some of the works have ends, and what follows those has to be set aside and counted. So do the
title pages, which two volumes in three have.
"""
import os
import random
import subprocess
import time
from pathlib import Path

VOLUMES, LEAVES, LINES, SYLLABLES = 100, 300, 7, 30
rng = random.Random(1)
LETTERS = "ཀཁགངཅཆཇཉཏཐདནཔཕབམཙཚཛཞཟཡརལཤསཧ"
WORDS = [first + vowel + last + "་" for first in LETTERS for vowel in "ིེོུ" for last in "གངདནབམརལས"]

contents = ["work,chapter,title,from,to,opening,decided,end_from,end_to,closing,end_decided"]
expected = {}  # The lines of each work's file, apart from empty ones.
outside = ["# Text that isn't in any work"]  # The same for unassigned.txt.
current = outside  # The one of those that's being written.
work, chapter, work_row = 0, 0, 0


def range_around(volume, number):
    """Lost leaves are multiples of 50, and the range is as wide as it can be without one."""
    low = number - number % 50 + 1
    return f"v{volume}:{low},v{volume}:{low + 48}"


def begin_entry(volume, number):
    """Starts a work or a chapter, and returns its opening, which occurs nowhere else."""
    global work, chapter, work_row, current
    opening = f"༄༅། །ཨ་{len(contents)}་"
    if current is outside or rng.random() < 0.2:
        work, chapter, work_row = work + 1, 0, len(contents)
        current = expected[work] = [f"# W{work}"]
    else:
        chapter += 1
        current.append(f"## {chapter}")

    contents.append(f"W{work},{chapter or ''},,{range_around(volume, number)},{opening},,,,,")
    return opening


def end_work(volume, number):
    """Ends the work, and returns its closing, which occurs nowhere else."""
    global current
    closing = f"ཨ{work}།། །།"
    row = contents[work_row].removesuffix(",,,")
    contents[work_row] = f"{row}{range_around(volume, number)},{closing},"
    current = outside
    outside.append(f"? What follows comes after the end of work W{work}")
    return closing


def has_title_page(volume):
    return volume % 3 != 0


def set_title_page_aside(volume, passages):
    """Text that follows an end is headed again after the page."""
    headings = [line for line in outside if line.startswith("?")]
    outside.append(f"? What follows is the title page of volume v{volume}")
    outside.extend(passages)
    if current is outside:
        outside.append(headings[-1])


def transcribe(volume, number, leaf):
    lines = [f"leaf {leaf}"]
    sides = "ab"
    if number == 1 and has_title_page(volume):
        sides = "b"
        page = [(f"a.{line}", "".join(rng.choices(WORDS, k=SYLLABLES))) for line in (1, 2)]
        lines += [f"{label} {text}" for label, text in page]
        set_title_page_aside(volume, [f"[{leaf}{label}] {text}" for label, text in page])

    for label in (f"{side}.{line}" for side in sides for line in range(1, LINES + 1)):
        words = rng.choices(WORDS, k=SYLLABLES)
        if work == 0 or rng.random() < 0.012:
            cut = rng.randrange(SYLLABLES) if work else 0
            if cut:
                current.append(f"[{leaf}{label}] {''.join(words[:cut])}")
            words.insert(cut, begin_entry(volume, number))
            syllable = f"/{cut + 1}" if cut else ""
            current.append(f"[{leaf}{label}{syllable}] {''.join(words[cut:])}")
        elif current is not outside and rng.random() < 0.002:
            cut = rng.randrange(1, SYLLABLES)
            words.insert(cut - 1, end_work(volume, number))
            expected[work].append(f"[{leaf}{label}] {''.join(words[:cut])}")
            outside.append(f"[{leaf}{label}/{cut + 1}] {''.join(words[cut:])}")
        else:
            current.append(f"[{leaf}{label}] {''.join(words)}")
        lines.append(f"{label} {''.join(words)}")

    # File names say nothing about the order.
    Path(f"in/leaves/{rng.getrandbits(64):x}.txt").write_text("\n".join(lines), encoding="utf-8")


os.makedirs("in/leaves")
for volume in range(VOLUMES):
    for number in range(1, LEAVES + 1):
        if number % 50 == 0:
            current.append(f"[v{volume}:{number} gap]")
            continue
        transcribe(volume, number, f"v{volume}:{number}")
        if number % 77 == 0:
            transcribe(volume, number, f"v{volume}:{number}~2")

listed = ["volume,last_leaf,title_page"] + [
    f"v{volume},{LEAVES},{'yes' if has_title_page(volume) else 'no'}" for volume in range(VOLUMES)
]
Path("in/volumes.csv").write_text("\n".join(listed), encoding="utf-8")
Path("in/contents.csv").write_text("\n".join(contents), encoding="utf-8")

started = time.monotonic()
printed = subprocess.check_output([os.environ["PROGRAM"], "in", "out"], text=True)
ends = len({line for line in outside if line.startswith("? What follows comes after")})
print(f"{len(contents) - 1} beginnings and {ends} ends in {time.monotonic() - started:.1f} s")

assert len(os.listdir("out/works")) == len(expected)
for name, lines in expected.items():
    written = Path(f"out/works/W{name}.txt").read_text(encoding="utf-8").split("\n")
    assert [line for line in written if line] == lines, f"work W{name} differs"
written = Path("out/unassigned.txt").read_text(encoding="utf-8").split("\n")
assert [line for line in written if line] == outside, "unassigned.txt differs"
syllables = sum(line.count("་") for line in outside)
assert printed.endswith(f"Syllables outside the works: {syllables}\n"), printed
