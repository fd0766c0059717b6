#!/usr/bin/env python3
"""Packs and unpacks a season of a million cues, and compares both with a model of the format."""
import os
import random
import signal
import subprocess
import zlib
from fractions import Fraction
from itertools import accumulate
from subprocess import PIPE

PROGRAM = os.environ["PROGRAM"]


def varint(number):
    return bytes([number]) if number < 128 else bytes([number % 128 + 128]) + varint(number // 128)


def with_checksum(table):
    return table + zlib.crc32(table).to_bytes(4, "little")


def model_table(ticks, rate):
    deltas = (tick - previous for previous, tick in zip([0] + ticks, ticks))
    body = b"".join(bytes([delta]) if delta < 255 else b"\xff" + varint(delta) for delta in deltas)
    numbers = varint(rate.numerator) + varint(len(ticks))
    if rate.denominator == 1:
        return with_checksum(b"CUE\x02" + numbers + body)
    return with_checksum(b"CUE\x03" + numbers + varint(rate.denominator) + body)


def nearest(numerator, denominator):
    return (2 * numerator + denominator) // (2 * denominator)


def model_listing(ticks, rate, label=None):
    def line(tick):
        time = nearest(tick * 1_000_000 * rate.denominator, rate.numerator)
        return f"{tick}\t{time}\t{label(tick)}\n" if label else f"{tick}\t{time}\n"

    columns = "tick\tmicroseconds\ttimecode" if label else "tick\tmicroseconds"
    return f"# {len(ticks):,} cues at {rate} Hz\n# {columns}\n" + "".join(map(line, ticks))


def model_labels(frames, skipped):
    """Returns a function from a tick to its timecode, which looks in a list of an hour's labels."""
    hour = [
        f"{minute:02}:{second:02}{';' if skipped else ':'}{frame:02}"
        for minute in range(60) for second in range(60) for frame in range(frames)
        if second > 0 or frame >= skipped or minute in (0, 10, 20, 30, 40, 50)
    ]
    return lambda tick: f"{tick // len(hour):02}:{hour[tick % len(hour)]}"


def run(*args, **options):
    result = subprocess.run([PROGRAM, *args], **{"stdout": PIPE, "stderr": PIPE, **options})
    return result.returncode, result.stdout, result.stderr


def unpack(table, *options):
    """Unpacks the table from a file, a link and a pipe, which have to agree."""
    with open("copy.cue", "wb") as file:
        file.write(table)
    result = run("unpack", "copy.cue", *options)
    assert result == run("unpack", "link.cue", *options)
    assert result == run("unpack", "/dev/stdin", *options, input=table)
    return result


os.symlink("copy.cue", "link.cue")

# Each of the 250 nights has 4,000 cues: mostly chases, with a pause now and then.
random.seed(1)
times = []
for night in range(250):
    gaps = (random.randrange(30_000_000 if random.random() < 0.05 else 250_000) for _ in range(4000))
    times += [night * 86_400_000_000 + time for time in accumulate(gaps)]

headings = (f"# Night {i // 4000 + 1}\n" if i % 4000 == 0 else "" for i in range(len(times)))
endings = random.choices(["\n", "\r\n", "  # hold\n"], [90, 5, 5], k=len(times))
text = "".join(f"{heading}{time}{end}" for heading, time, end in zip(headings, times, endings)).encode()
with open("season.txt", "wb") as file:
    file.write(text)

for rate in [Fraction(1_000_000, 999_999), 30, 1000, 999_999]:
    subprocess.run([PROGRAM, "pack", "season.txt", "-r", str(rate), "-o", "season.cue"], check=True)
    listing = subprocess.check_output([PROGRAM, "unpack", "season.cue"], text=True)
    ticks = [int(line.split()[0]) for line in listing.splitlines() if not line.startswith("#")]

    assert len(ticks) == len(times), f"{len(ticks)} cues came back at {rate} Hz"
    period = 1_000_000 * rate.denominator
    worst = max(abs(tick * period - time * rate.numerator) for tick, time in zip(ticks, times))
    assert Fraction(worst, period) <= Fraction(1, 2), f"a cue is over half a tick out at {rate} Hz"
    with open("season.cue", "rb") as file:
        table = file.read()
    assert table == model_table(ticks, rate), f"the bytes differ at {rate} Hz"
    assert listing == model_listing(ticks, rate), f"the listing differs at {rate} Hz"

# A pipe can't be read twice or rewritten, so each takes another path.
options = ["-r", str(rate), "-o", "/dev/stdout"]
assert run("pack", "season.txt", *options) == (0, table, b"")
assert run("pack", "/dev/stdin", *options, input=text) == (0, table, b"")
assert unpack(table) == (0, listing.encode(), b"")

version_1 = b"CUE\x01" + table[4:-4]
warning = b"cuepack: warning: this version 1 table has no checksum, so damage may go unnoticed\n"
assert unpack(version_1) == (0, listing.encode(), warning)

# A video rate takes the same paths, and its timecodes run to thousands of hours.
video = Fraction(60_000, 1001)
video_ticks = [nearest(time * 60_000, 1001 * 1_000_000) for time in times]
video_table = model_table(video_ticks, video)
options = ["-r", "59.94", "-o", "/dev/stdout"]
assert run("pack", "season.txt", *options) == (0, video_table, b"")
assert run("pack", "/dev/stdin", *options, input=text) == (0, video_table, b"")
for style, skipped in [("non-drop", 0), ("drop", 4)]:
    expected = model_listing(video_ticks, video, model_labels(60, skipped))
    assert unpack(video_table, "--timecode", style) == (0, expected.encode(), b"")
for version in [b"\x01", b"\x02"]:
    assert unpack(b"CUE" + version + video_table[4:])[:2] == (1, b"")

# A delay that isn't a whole number of ticks, at each kind of rate and by each path.
os.symlink("delayed.cue", "delayed_link.cue")
latest = 2**63 - 1 - times[-1]
for rate, delay in [(1000, 3_600_000_499), (video, 3_600_000_000), (1_000_000, latest)]:
    period = 1_000_000 * rate.denominator
    delayed = model_table([nearest((time + delay) * rate.numerator, period) for time in times], rate)
    options = ["-r", str(rate), "--delay", str(delay), "-o"]
    assert run("pack", "season.txt", *options, "/dev/stdout") == (0, delayed, b"")
    assert run("pack", "/dev/stdin", *options, "/dev/stdout", input=text) == (0, delayed, b"")
    for output in ["delayed.cue", "delayed_link.cue"]:
        open("delayed.cue", "wb").close()
        assert run("pack", "season.txt", *options, output) == (0, b"", b"")
        with open("delayed.cue", "rb") as file:
            assert file.read() == delayed, f"the delayed bytes differ at {rate} Hz"

# One more microsecond makes just the last cue too late.
too_late = b"cuepack: the delay makes a cue due after 2^63 - 1 microseconds\n"
for output in ["delayed.cue", "delayed_link.cue", "/dev/stdout"]:
    options = ["-r", "30", "--delay", str(latest + 1), "-o", output]
    assert run("pack", "season.txt", *options) == (1, b"", too_late)
    assert run("pack", "/dev/stdin", *options, input=text) == (1, b"", too_late)
with open("delayed.cue", "rb") as file:
    assert file.read() == delayed

# Trouble at the very end still leaves the old table, and prints no cues.
with open("season.txt", "ab") as file:
    file.write(b"5\n")
mistake = b"cuepack: line 1000251: this cue starts before the one above it\n"
assert run("pack", "season.txt", "-r", "30", "-o", "season.cue") == (1, b"", mistake)
with open("season.cue", "rb") as file:
    assert file.read() == table
bad_delta = b"cuepack: the delta of cue 1000001 is cut short or too large\n"
assert unpack(version_1 + b"\xff") == (1, b"", bad_delta)
assert unpack(with_checksum(table[:-4] + b"\xff")) == (1, b"", bad_delta)
wrong_checksum = b"cuepack: the checksum doesn't match, so the table is damaged or cut short\n"
for at in [4, len(table) // 2, len(table) - 5, len(table) - 1]:
    assert unpack(table[:at] + bytes([table[at] ^ 1]) + table[at + 1:]) == (1, b"", wrong_checksum)
assert unpack(table[:-1]) == unpack(table + b"\xff") == (1, b"", wrong_checksum)

# All the cores stop once the listing's reader has gone.
with subprocess.Popen([PROGRAM, "unpack", "season.cue"], stdout=PIPE, stderr=PIPE) as child:
    child.stdout.readline()
    child.stdout.close()
    assert child.wait(timeout=60) == -signal.SIGPIPE and child.stderr.read() == b""
