#!/usr/bin/env python3
"""Packs and unpacks a season of a million cues, and compares both with a model of the format.

Each check runs in a folder of its own that has only season.txt, so none relies on another.
"""
import os
import random
import signal
import subprocess
import tempfile
import zlib
from fractions import Fraction
from itertools import accumulate
from pathlib import Path
from subprocess import PIPE
from typing import NamedTuple

PROGRAM = os.environ["PROGRAM"]
LATEST_TIME = 2**63 - 1
VIDEO_RATE = Fraction(60_000, 1001)


def varint(number):
    return bytes([number]) if number < 128 else bytes([number % 128 + 128]) + varint(number // 128)


def with_checksum(table):
    return table + zlib.crc32(table).to_bytes(4, "little")


def model_table(ticks, rate):
    deltas = (tick - previous for previous, tick in zip([0] + ticks, ticks))
    body = b"".join(bytes([delta]) if delta < 255 else b"\xff" + varint(delta) for delta in deltas)
    numbers = varint(rate.numerator) + varint(len(ticks))
    if rate.denominator == 1:
        return with_checksum(b"CUE\x02" + numbers + body)
    return with_checksum(b"CUE\x03" + numbers + varint(rate.denominator) + body)


def as_version_1(table):
    return b"CUE\x01" + table[4:-4]


def nearest(numerator, denominator):
    return (2 * numerator + denominator) // (2 * denominator)


def model_ticks(times, rate, delay=0):
    return [nearest((time + delay) * rate.numerator, 1_000_000 * rate.denominator) for time in times]


def model_listing(ticks, rate, label=None):
    def line(tick):
        time = nearest(tick * 1_000_000 * rate.denominator, rate.numerator)
        return f"{tick}\t{time}\t{label(tick)}\n" if label else f"{tick}\t{time}\n"

    columns = "tick\tmicroseconds\ttimecode" if label else "tick\tmicroseconds"
    return f"# {len(ticks):,} cues at {rate} Hz\n# {columns}\n" + "".join(map(line, ticks))


def model_labels(frames, skipped):
    """Returns a function from a tick to its timecode, which looks in a list of an hour's labels."""
    hour = [
        f"{minute:02}:{second:02}{';' if skipped else ':'}{frame:02}"
        for minute in range(60) for second in range(60) for frame in range(frames)
        if second > 0 or frame >= skipped or minute in (0, 10, 20, 30, 40, 50)
    ]
    return lambda tick: f"{tick // len(hour):02}:{hour[tick % len(hour)]}"


class Season(NamedTuple):
    times: list
    text: bytes


def make_season():
    """Each of the 250 nights has 4,000 cues: mostly chases, with a pause now and then."""
    random.seed(1)
    times = []
    for night in range(250):
        gaps = (random.randrange(30_000_000 if random.random() < 0.05 else 250_000) for _ in range(4000))
        times += [night * 86_400_000_000 + time for time in accumulate(gaps)]

    headings = (f"# Night {i // 4000 + 1}\n" if i % 4000 == 0 else "" for i in range(len(times)))
    endings = random.choices(["\n", "\r\n", "  # hold\n"], [90, 5, 5], k=len(times))
    text = "".join(f"{heading}{time}{end}" for heading, time, end in zip(headings, times, endings))
    return Season(times, text.encode())


def run(*args, **options):
    result = subprocess.run([PROGRAM, *args], **{"stdout": PIPE, "stderr": PIPE, **options})
    return result.returncode, result.stdout, result.stderr


def unpack(table, *options):
    """Unpacks the table from a file, a link and a pipe, which have to agree."""
    Path("copy.cue").write_bytes(table)
    if not os.path.islink("link.cue"):
        os.symlink("copy.cue", "link.cue")
    result = run("unpack", "copy.cue", *options)
    assert result == run("unpack", "link.cue", *options)
    assert result == run("unpack", "/dev/stdin", *options, input=table)
    return result


def pack_to_file(output, *options):
    """Packs season.txt, which has to succeed, and returns the table."""
    assert run("pack", "season.txt", *options, "-o", output) == (0, b"", b"")
    return Path(output).read_bytes()


def pack_to_pipe(season, *options):
    """Packs the season from its file and from a pipe, which have to agree."""
    result = run("pack", "season.txt", *options, "-o", "/dev/stdout")
    assert result == run("pack", "/dev/stdin", *options, "-o", "/dev/stdout", input=season.text)
    return result


def check_each_cue_is_on_time(season):
    for rate in [Fraction(1_000_000, 999_999), 30, 1000, 999_999]:
        table = pack_to_file("season.cue", "-r", str(rate))
        listing = subprocess.check_output([PROGRAM, "unpack", "season.cue"], text=True)
        ticks = [int(line.split()[0]) for line in listing.splitlines() if not line.startswith("#")]

        assert len(ticks) == len(season.times), f"{len(ticks)} cues came back at {rate} Hz"
        period = 1_000_000 * rate.denominator
        worst = max(abs(tick * period - time * rate.numerator) for tick, time in zip(ticks, season.times))
        assert Fraction(worst, period) <= Fraction(1, 2), f"a cue is over half a tick out at {rate} Hz"
        assert table == model_table(ticks, rate), f"the bytes differ at {rate} Hz"
        assert listing == model_listing(ticks, rate), f"the listing differs at {rate} Hz"


def check_pipes(season):
    """A pipe can't be read twice or rewritten, so each takes another path."""
    rate = 999_999
    ticks = model_ticks(season.times, rate)
    table = model_table(ticks, rate)
    assert pack_to_file("season.cue", "-r", str(rate)) == table
    assert pack_to_pipe(season, "-r", str(rate)) == (0, table, b"")
    assert unpack(table) == (0, model_listing(ticks, rate).encode(), b"")


def check_version_1(season):
    rate = 999_999
    ticks = model_ticks(season.times, rate)
    table = as_version_1(model_table(ticks, rate))
    warning = b"cuepack: warning: this version 1 table has no checksum, so damage may go unnoticed\n"
    assert unpack(table) == (0, model_listing(ticks, rate).encode(), warning)


def check_video_rate(season):
    """A video rate takes the same paths, and its timecodes run to thousands of hours."""
    ticks = model_ticks(season.times, VIDEO_RATE)
    table = model_table(ticks, VIDEO_RATE)
    assert pack_to_pipe(season, "-r", "59.94") == (0, table, b"")
    for style, skipped in [("non-drop", 0), ("drop", 4)]:
        listing = model_listing(ticks, VIDEO_RATE, model_labels(60, skipped))
        assert unpack(table, "--timecode", style) == (0, listing.encode(), b"")
    for version in [b"\x01", b"\x02"]:
        assert unpack(b"CUE" + version + table[4:])[:2] == (1, b"")


def check_delays(season):
    """A delay that isn't a whole number of ticks, at each kind of rate and by each path."""
    os.symlink("season.cue", "link.cue")
    longest = LATEST_TIME - season.times[-1]
    for rate, delay in [(1000, 3_600_000_499), (VIDEO_RATE, 3_600_000_000), (1_000_000, longest)]:
        table = model_table(model_ticks(season.times, rate, delay), rate)
        options = ["-r", str(rate), "--delay", str(delay)]
        assert pack_to_pipe(season, *options) == (0, table, b"")
        for output in ["season.cue", "link.cue"]:
            Path("season.cue").write_bytes(b"")
            pack_to_file(output, *options)
            assert Path("season.cue").read_bytes() == table, f"the delayed bytes differ at {rate} Hz"


def check_last_cue_too_late(season):
    """One microsecond more than the longest delay makes just the last cue too late."""
    old_table = pack_to_file("season.cue", "-r", "1000")
    os.symlink("season.cue", "link.cue")
    options = ["-r", "30", "--delay", str(LATEST_TIME - season.times[-1] + 1)]
    refusal = (1, b"", b"cuepack: the delay makes a cue due after 2^63 - 1 microseconds\n")
    for output in ["season.cue", "link.cue", "/dev/stdout"]:
        assert run("pack", "season.txt", *options, "-o", output) == refusal
        assert run("pack", "/dev/stdin", *options, "-o", output, input=season.text) == refusal
    assert Path("season.cue").read_bytes() == old_table


def check_mistake_in_last_line(season):
    old_table = pack_to_file("season.cue", "-r", "999999")
    Path("season.txt").write_bytes(season.text + b"5\n")
    mistake = b"cuepack: line 1000251: this cue starts before the one above it\n"
    assert run("pack", "season.txt", "-r", "30", "-o", "season.cue") == (1, b"", mistake)
    assert Path("season.cue").read_bytes() == old_table


def check_damaged_tables(season):
    """No cues are printed, even if the damage is at the very end."""
    rate = 999_999
    table = model_table(model_ticks(season.times, rate), rate)
    bad_delta = b"cuepack: the delta of cue 1000001 is cut short or too large\n"
    assert unpack(as_version_1(table) + b"\xff") == (1, b"", bad_delta)
    assert unpack(with_checksum(table[:-4] + b"\xff")) == (1, b"", bad_delta)

    wrong_checksum = b"cuepack: the checksum doesn't match, so the table is damaged or cut short\n"
    for at in [4, len(table) // 2, len(table) - 5, len(table) - 1]:
        assert unpack(table[:at] + bytes([table[at] ^ 1]) + table[at + 1:]) == (1, b"", wrong_checksum)
    assert unpack(table[:-1]) == unpack(table + b"\xff") == (1, b"", wrong_checksum)


def check_reader_leaving(_season):
    """All the cores stop once the listing's reader has gone."""
    pack_to_file("season.cue", "-r", "999999")
    with subprocess.Popen([PROGRAM, "unpack", "season.cue"], stdout=PIPE, stderr=PIPE) as child:
        child.stdout.readline()
        child.stdout.close()
        assert child.wait(timeout=60) == -signal.SIGPIPE and child.stderr.read() == b""


def main():
    season, top = make_season(), os.getcwd()
    for check in [
        check_each_cue_is_on_time,
        check_pipes,
        check_version_1,
        check_video_rate,
        check_delays,
        check_last_cue_too_late,
        check_mistake_in_last_line,
        check_damaged_tables,
        check_reader_leaving,
    ]:
        with tempfile.TemporaryDirectory(dir=top) as folder:
            os.chdir(folder)
            Path("season.txt").write_bytes(season.text)
            check(season)
            os.chdir(top)


if __name__ == "__main__":
    main()
