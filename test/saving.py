#!/usr/bin/env python3
"""Continues, saves and refuses files with the built program, $PROGRAM, on a real disk."""
import atexit
import fcntl
import json
import os
import pty
import random
import signal
import socket
import stat
import struct
import subprocess
import termios
import time

# A hang ends in an exception, so that no game outlives the script.
signal.signal(signal.SIGALRM, signal.default_int_handler)
signal.alarm(50)
os.umask(0o022)

REPORT = {"turns": 90, "fish_eaten": 3, "bulbs_lit": 5, "bulb_count": 12, "is_joined": True}
EXPEDITION = {
    "seed": 4294967295,
    "charge": 200,
    "health": 12,
    "pouch": {"clips": 9, "bulbs": 9},
    "finished": [REPORT] * 6,
    "gifts": {"thrift": 3, "appetite": 2, "sting": 1},
}


def put_save(path):
    with open(path, "w") as file:
        json.dump(EXPEDITION, file)


def wait_for(keyboard, text):
    screen = b""
    while text not in screen:
        screen += os.read(keyboard, 4096)


def start(arguments):
    keyboard, terminal = pty.openpty()
    fcntl.ioctl(terminal, termios.TIOCSWINSZ, struct.pack("4H", 24, 80, 0, 0))
    program = subprocess.Popen([os.environ["PROGRAM"], *arguments], stdin=terminal, stdout=terminal)
    atexit.register(program.kill)
    os.close(terminal)
    return program, keyboard


def resume(arguments):
    program, keyboard = start(arguments)
    wait_for(keyboard, b"continue")
    os.write(keyboard, b"c")
    wait_for(keyboard, b"Saved.")
    return program, keyboard


def wait_for_end(program, keyboard):
    try:
        while os.read(keyboard, 4096):
            pass
    except OSError:
        pass  # On Linux, this is how a read says that the program has closed the terminal.

    assert program.wait() == 0


def check_saving(path, arguments):
    put_save(path)
    program, keyboard = resume(arguments)

    # The game has read the file, so if it's there at the end, the game wrote it.
    os.remove(path)
    os.write(keyboard, b"s\rgww.. qy")
    wait_for_end(program, keyboard)
    with open(path) as file:
        assert json.load(file) == EXPEDITION

    assert os.stat(path).st_mode & 0o777 == 0o644


def check_gift_saves(path):
    """She continues the largest save there can be, joins The Adit in mine 7 and takes Thrift."""
    top = {"seed": 7, "charge": 150, "health": 12, "pouch": {"clips": 1, "bulbs": 1}, "finished": []}
    with open(path, "w") as file:
        file.write(json.dumps(top).ljust(65_536))

    program, keyboard = start(["--save", path])
    wait_for(keyboard, b"continue")
    mending = "d" * 11 + "s" + "d" * 10 + "w" + "d" * 7 + "e"
    leaving = "a" * 8 + "d" * 17 + "s" * 10 + "d" + "s" * 3 + "e"
    os.write(keyboard, f"c\r{mending}{leaving}1q".encode())
    wait_for_end(program, keyboard)
    with open(path) as file:
        saved = json.load(file)

    assert saved["gifts"]["thrift"] == 1 and saved["finished"][0]["turns"] == 70, saved


def stop_in_its_turn(program, keyboard, folder):
    """A game has its turn while its draft, a hidden file beside the save, has something in it."""
    while True:
        os.write(keyboard, b"s")
        time.sleep(random.uniform(0, 0.002))
        program.send_signal(signal.SIGSTOP)
        os.waitpid(program.pid, os.WUNTRACED)
        if any(file.name.startswith(".") and file.stat().st_size for file in os.scandir(folder)):
            return

        program.send_signal(signal.SIGCONT)


def check_stopped_game(folder, goes_on):
    os.mkdir(folder)
    path = f"{folder}/eel.json"
    put_save(path)
    first, first_keyboard = resume(["--save", path])
    second, keyboard = resume(["--save", path])
    stop_in_its_turn(first, first_keyboard, folder)
    pressed = time.monotonic()
    os.write(keyboard, b"s")
    wait_for(keyboard, b"Couldn't save: another game is saving to this file, so try again")
    assert 2.5 < time.monotonic() - pressed < 5
    with open(path) as file:
        assert json.load(file) == EXPEDITION

    # In each game, q quits without asking only if the last save worked.
    if goes_on:
        first.send_signal(signal.SIGCONT)
        os.write(first_keyboard, b"q")
        wait_for_end(first, first_keyboard)
    else:
        first.kill()
        first.wait()

    os.write(keyboard, b"sq")
    wait_for_end(second, keyboard)


def check_swapped_for_pipe(path):
    put_save(path)
    program, keyboard = resume(["--save", path])
    os.remove(path)
    os.mkfifo(path)
    for keys, shown in [(b"s", b"Couldn't save"), (b"?", b"conger"), (b".q", b"Quit,"), (b"n\r", b"shock")]:
        os.write(keyboard, keys)
        wait_for(keyboard, shown)

    os.write(keyboard, b"qy")
    wait_for_end(program, keyboard)
    assert stat.S_ISFIFO(os.stat(path).st_mode)


def check_swapped_while_saving(folder):
    """A save reads the file again just before it replaces it."""
    os.mkdir(folder)
    path = f"{folder}/eel.json"
    put_save(path)
    program, keyboard = resume(["--save", path])
    stop_in_its_turn(program, keyboard, folder)
    os.remove(path)
    os.mkfifo(path)
    program.send_signal(signal.SIGCONT)
    os.write(keyboard, b"\rqy")
    wait_for_end(program, keyboard)


def check_refused(path):
    command = [os.environ["PROGRAM"], "--save", path]
    ended = subprocess.run(command, stdin=subprocess.DEVNULL, capture_output=True, timeout=5)
    assert ended.returncode == 1 and b"isn't a saved expedition" in ended.stderr, ended
    assert path.encode() in ended.stderr.split()[1], ended


check_saving("lamplighter.json", [])
os.mkdir("elsewhere")
check_saving("elsewhere/eel.json", ["--save", "elsewhere/eel.json"])
check_gift_saves("gift.json")
check_stopped_game("continued", goes_on=True)
check_stopped_game("killed", goes_on=False)

with open("huge", "wb") as file:
    file.truncate(2 << 30)  # It's sparse, so it takes no room.

check_refused("huge")
check_refused("/dev/zero")
check_refused("/dev/tty")

os.mkfifo("p")
check_refused("p")
os.symlink("p", "link")
check_refused("link")
socket.socket(socket.AF_UNIX).bind("socket")
check_refused("socket")
check_swapped_for_pipe("swapped.json")
check_swapped_while_saving("midway")
