#!/usr/bin/env python3
"""Continues, saves and refuses files with the built program, $PROGRAM, on a real disk."""
import fcntl
import json
import os
import pty
import signal
import struct
import subprocess
import termios

signal.alarm(50)
os.umask(0o022)

REPORT = {"turns": 90, "fish_eaten": 3, "bulbs_lit": 5, "bulb_count": 12, "is_joined": True}
EXPEDITION = {
    "seed": 4294967295,
    "charge": 200,
    "health": 12,
    "pouch": {"clips": 9, "bulbs": 9},
    "finished": [REPORT] * 6,
    "gifts": {"thrift": 3, "appetite": 2, "sting": 1},
}


def wait_for(keyboard, text):
    screen = b""
    while text not in screen:
        screen += os.read(keyboard, 4096)


def start(arguments):
    keyboard, terminal = pty.openpty()
    fcntl.ioctl(terminal, termios.TIOCSWINSZ, struct.pack("4H", 24, 80, 0, 0))
    program = subprocess.Popen([os.environ["PROGRAM"], *arguments], stdin=terminal, stdout=terminal)
    os.close(terminal)
    return program, keyboard


def wait_for_end(program, keyboard):
    try:
        while os.read(keyboard, 4096):
            pass
    except OSError:
        pass  # On Linux, this is how a read says that the program has closed the terminal.

    assert program.wait() == 0


def check_saving(path, arguments):
    with open(path, "w") as file:
        json.dump(EXPEDITION, file)

    program, keyboard = start(arguments)
    wait_for(keyboard, b"continue")
    os.write(keyboard, b"c")
    wait_for(keyboard, b"Saved.")

    # The game has read the file, so if it's there at the end, the game wrote it.
    os.remove(path)
    os.write(keyboard, b"s\rgww.. qy")
    wait_for_end(program, keyboard)
    with open(path) as file:
        assert json.load(file) == EXPEDITION

    assert os.stat(path).st_mode & 0o777 == 0o644


def check_gift_saves(path):
    """She continues the largest save there can be, joins The Adit in mine 7 and takes Thrift."""
    top = {"seed": 7, "charge": 150, "health": 12, "pouch": {"clips": 1, "bulbs": 1}, "finished": []}
    with open(path, "w") as file:
        file.write(json.dumps(top).ljust(65_536))

    program, keyboard = start(["--save", path])
    wait_for(keyboard, b"continue")
    mending = "d" * 11 + "s" + "d" * 10 + "w" + "d" * 7 + "e"
    leaving = "a" * 8 + "d" * 17 + "s" * 10 + "d" + "s" * 3 + "e"
    os.write(keyboard, f"c\r{mending}{leaving}1q".encode())
    wait_for_end(program, keyboard)
    with open(path) as file:
        saved = json.load(file)

    assert saved["gifts"]["thrift"] == 1 and saved["finished"][0]["turns"] == 70, saved


def check_refused(path):
    command = [os.environ["PROGRAM"], "--save", path]
    ended = subprocess.run(command, stdin=subprocess.DEVNULL, capture_output=True, timeout=5)
    assert ended.returncode == 1 and b"isn't a saved expedition" in ended.stderr, ended


check_saving("lamplighter.json", [])
os.mkdir("elsewhere")
check_saving("elsewhere/eel.json", ["--save", "elsewhere/eel.json"])
check_gift_saves("gift.json")

with open("huge", "wb") as file:
    file.truncate(2 << 30)  # It's sparse, so it takes no room.

check_refused("huge")
check_refused("/dev/zero")
