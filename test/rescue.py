#!/usr/bin/env python3
"""Closes a real terminal on the built program, $PROGRAM, once its key's file has been replaced."""
import fcntl
import json
import os
import pty
import select
import struct
import subprocess
import termios
import time
from pathlib import Path

# The key is in another folder, and the first three names are taken in different ways.
os.mkdir("keys")
os.mkdir("work")
os.chdir("work")
key = Path("../keys/key.json")
Path("plants.csv").write_text("name,habit\nIvy,vine\nGorse,shrub\n")
Path("fieldkey-rescue-1.json").write_text("an earlier rescue")
os.mkdir("fieldkey-rescue-2.json")
os.symlink("../keys/nothing.json", "fieldkey-rescue-3.json")
before = set(os.listdir())

keyboard, terminal = pty.openpty()
fcntl.ioctl(terminal, termios.TIOCSWINSZ, struct.pack("4H", 24, 80, 0, 0))
editor = subprocess.Popen(
    [os.environ["PROGRAM"], "plants.csv", key],
    stdin=terminal,
    stdout=terminal,
    stderr=terminal,
    start_new_session=True,
    preexec_fn=lambda: fcntl.ioctl(0, termios.TIOCSCTTY, 0),
)
os.close(terminal)
screen = b""


def wait_until(is_done):
    global screen
    deadline = time.monotonic() + 20
    while not is_done():
        assert time.monotonic() < deadline, screen
        if select.select([keyboard], [], [], 0.05)[0]:
            screen += os.read(keyboard, 65536)


wait_until(lambda: b"Possible" in screen)
os.write(keyboard, b"Shrub")
wait_until(lambda: key.exists() and "Shrub" in key.read_text())
key.write_text("theirs")
os.write(keyboard, b" with")
wait_until(lambda: b"fieldkey-rescue-4.json" in screen)

# Nothing waits for these last keys to be saved.
os.write(keyboard, b" thorns\x1bOP")
wait_until(lambda: b"Help" in screen)
os.close(keyboard)
editor.wait(20)

rescued = json.loads(Path("fieldkey-rescue-4.json").read_text())
assert rescued["pairs"][0]["a"]["text"] == "Shrub with thorns"
assert set(os.listdir()) == before | {"fieldkey-rescue-4.json"}
assert os.listdir("../keys") == ["key.json"] and key.read_text() == "theirs"
assert Path("fieldkey-rescue-1.json").read_text() == "an earlier rescue"
