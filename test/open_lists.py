#!/usr/bin/env python3
"""Packs lists that another program has open, by each way of reaching them, on the real system."""
import os
import subprocess
import sys

PROGRAM = os.environ["PROGRAM"]
REFUSAL = "cuepack: a program still has the cue list open for writing\n"

if sys.platform != "linux":
    with open(os.environ["SKIP_FILE"], "w") as file:
        file.write("only Linux can tell that a file is open for writing")
    sys.exit()


def pack(name, **options):
    """Returns the exit code, the message, and the table that's left in place of an old one."""
    with open("show.cue", "wb") as file:
        file.write(b"old")
    command = [PROGRAM, "pack", name, "-r", "100", "-o", "show.cue"]
    result = subprocess.run(command, capture_output=True, text=True, timeout=60, **options)
    with open("show.cue", "rb") as file:
        return result.returncode, result.stderr, file.read()


def pack_by_each_name():
    for name in ["lists/show.txt", "link", "far_link", "folder_link/show.txt", "hard_link"]:
        yield name, pack(name)
    with open("lists/show.txt") as file:
        for name in ["/dev/stdin", "stdin_link", f"/dev/fd/{file.fileno()}"]:
            yield name, pack(name, stdin=file, pass_fds=[file.fileno()])


os.mkdir("lists")
open("lists/show.txt", "w").close()
os.symlink("lists/show.txt", "link")
os.symlink(os.path.abspath("link"), "far_link")
os.symlink("lists", "folder_link")
os.symlink("/dev/stdin", "stdin_link")
os.link("lists/show.txt", "hard_link")

# The longer list is read in sections.
for count in [500, 500_000]:
    text = "".join(f"{second}000000\n" for second in range(1, count + 1))
    with open("lists/show.txt", "w") as file:
        file.write(text)
    packed = pack("/dev/stdin", input=text)
    assert packed[:2] == (0, "")

    for mode in ["a", "r+"]:
        with open("lists/show.txt", mode):
            for name, result in pack_by_each_name():
                assert result == (2, REFUSAL, b"old"), (name, result[:2])

    with open("lists/show.txt"):
        for name, result in pack_by_each_name():
            assert result == packed, (name, result[:2])

    # A pipe is always open for writing, even one that has a name.
    os.mkfifo("pipe")
    with subprocess.Popen("cat lists/show.txt > pipe", shell=True):
        assert pack("pipe") == packed
    os.remove("pipe")

    # The system can't be asked about a file that has no name, such as a long here-document.
    with open("gone.txt", "w") as file:
        file.write(text)
    with open("gone.txt") as file:
        os.remove("gone.txt")
        assert pack("/dev/stdin", stdin=file) == packed

# Nor about one that it makes as it's read.
assert pack("/proc/sys/kernel/pid_max")[:2] == (0, "")
