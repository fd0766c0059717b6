#!/usr/bin/env python3
"""Packs and unpacks a season of a million cues, and compares both with a model of the format."""
import os
import random
import subprocess
from fractions import Fraction
from itertools import accumulate

PROGRAM = os.environ["PROGRAM"]


def varint(number):
    return bytes([number]) if number < 128 else bytes([number % 128 + 128]) + varint(number // 128)


def model_table(ticks, rate):
    deltas = (tick - previous for previous, tick in zip([0] + ticks, ticks))
    body = b"".join(bytes([delta]) if delta < 255 else b"\xff" + varint(delta) for delta in deltas)
    return b"CUE\x01" + varint(rate) + varint(len(ticks)) + body


# Each of the 250 nights has 4,000 cues: mostly chases, with a pause now and then.
random.seed(1)
times = []
for night in range(250):
    gaps = (random.randrange(30_000_000 if random.random() < 0.05 else 250_000) for _ in range(4000))
    times += [night * 86_400_000_000 + time for time in accumulate(gaps)]

with open("season.txt", "w") as file:
    file.writelines(f"{time}\n" for time in times)

for rate in [30, 1000, 999_999]:
    subprocess.run([PROGRAM, "pack", "season.txt", "-r", str(rate), "-o", "season.cue"], check=True)
    listing = subprocess.check_output([PROGRAM, "unpack", "season.cue"], text=True)
    ticks = [int(line.split()[0]) for line in listing.splitlines() if not line.startswith("#")]

    assert len(ticks) == len(times), f"{len(ticks)} cues came back at {rate} Hz"
    worst = max(abs(tick * 1_000_000 - time * rate) for tick, time in zip(ticks, times))
    assert Fraction(worst, 1_000_000) <= Fraction(1, 2), f"a cue is over half a tick out at {rate} Hz"
    with open("season.cue", "rb") as file:
        assert file.read() == model_table(ticks, rate), f"the bytes differ at {rate} Hz"
