#!/usr/bin/env python3
"""Interrupts packs on the real system, where the limits in package.stet apply to their drafts."""
import os
import signal
import subprocess

PROGRAM = os.environ["PROGRAM"]
LOOKALIKE = ".show.cue.0123456789abcdef.saving~"
started = []


def command(output):
    return [PROGRAM, "pack", "show.txt", "-r", "29.97", "-o", output]


def drafts():
    return {name for name in os.listdir("out") if name.endswith(".saving~")}


def start_drafting(output):
    """Starts a pack, and stops it while it has a draft. Returns the pack and the draft's name."""
    before = drafts()
    for _ in range(100):
        process = subprocess.Popen(command(output))
        started.append(process)
        while process.poll() is None and not any(map(has_bytes, drafts() - before)):
            pass
        if process.returncode is None:
            process.send_signal(signal.SIGSTOP)
            os.waitid(os.P_PID, process.pid, os.WSTOPPED | os.WEXITED | os.WNOWAIT)
            if new := drafts() - before:
                return process, new.pop()
            process.send_signal(signal.SIGCONT)
        assert process.wait(timeout=60) == 0
    raise AssertionError("every pack finished before it could be stopped")


def has_bytes(draft):
    try:
        return os.path.getsize(f"out/{draft}") > 0
    except FileNotFoundError:
        return False


os.mkdir("out")
open(f"out/{LOOKALIKE}", "w").close()
os.symlink("out/show.cue", "link.cue")
with open("show.txt", "w") as file:
    file.writelines(f" {second}000000\n" for second in range(2_000_000))

try:
    for output in ["out/show.cue", "link.cue"]:
        packs = [start_drafting("out/show.cue") for _ in range(4)]
        running, running_draft = packs.pop(2)
        other, other_draft = start_drafting("out/show.cue.old")
        for process in [other] + [process for process, _ in packs]:
            process.kill()
            process.wait()

        result = subprocess.run(command(output), capture_output=True, timeout=60)
        assert (result.returncode, result.stderr) == (0, b""), result
        assert drafts() == {running_draft, other_draft, LOOKALIKE}, drafts()

        running.send_signal(signal.SIGCONT)
        assert running.wait(timeout=60) == 0
        subprocess.run(command("out/show.cue.old"), check=True)
        assert sorted(os.listdir("out")) == [LOOKALIKE, "show.cue", "show.cue.old"]
        subprocess.run(["cmp", "out/show.cue", "out/show.cue.old"], check=True)
finally:
    for process in started:
        process.kill()
