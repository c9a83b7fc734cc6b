#!/usr/bin/env python3
# Plays the built program, $PROGRAM, on the longest line, through pipes and on a terminal.
import os
import pty
import select
import subprocess
import time

PROGRAM = os.environ["PROGRAM"]

with open(os.path.join(os.path.dirname(__file__), "slow_line.txt")) as slow_line:
    LINE = slow_line.read().strip()


def read_through(source, *markers):
    """Returns the next whole line that has one of the markers. Nothing is typed until it comes."""
    while True:
        line = b""
        while not line.endswith(b"\n"):
            assert select.select([source], [], [], 60)[0], f"still waiting for {markers}"
            byte = os.read(source, 1)
            assert byte, f"the output ended before {markers}"
            line += byte
        if any(marker in line.decode() for marker in markers):
            return line.decode().strip()


def play(is_terminal):
    if is_terminal:
        keyboard, stdin = pty.openpty()
        screen, stdout = keyboard, stdin
    else:
        stdin, keyboard = os.pipe()
        screen, stdout = os.pipe()
    command = [PROGRAM, "--line", LINE, "--play", "amber", "--out", "played.svg"]
    tool = subprocess.Popen(command, stdin=stdin, stdout=stdout)
    waits = []

    def ask(text, *markers):
        start = time.monotonic()
        os.write(keyboard, f"{text}\n".encode())
        line = read_through(screen, *markers)
        waits.append(time.monotonic() - start)
        return line

    try:
        line = read_through(screen, "may bow: ")
        while "may bow: " in line:
            last_offer = line.split()[-1]
            ask("hint", f"{last_offer}: ")
            # A blunder, which is taken back unless it ended the match.
            after = ask(last_offer, "may bow: ", "Replay with: ")
            if "may bow: " in after:
                assert ask("undo", "may bow: ") == line
                after = ask("best", "may bow: ", "Replay with: ")
            line = after
        assert tool.wait(60) == 0
    finally:
        tool.kill()

    # The line is solved once, before the first position. Solving it again for each answer would
    # take a minute in all, so this holds even on a slow, busy machine.
    assert len(waits) > 100 and sum(waits) < 10, waits

    replayed = subprocess.check_output([PROGRAM, *line.removeprefix("Replay with: ").split()])
    with open("played.svg", "rb") as saved:
        assert saved.read() == replayed
    os.remove("played.svg")


play(is_terminal=False)
play(is_terminal=True)

# What follows the last move is left for the next reader.
rest = subprocess.check_output(
    '"$PROGRAM" --line S --play amber > /dev/null; cat', shell=True, input=b"1-2\nthe rest\n"
)
assert rest == b"the rest\n"

# On the longest line, the favorite can't resign. Its opponent can, and nothing more is read.
script = '"$PROGRAM" --line "$0" --play both --out resigned.svg > dialog.txt 2> reasons.txt; cat'
rest = subprocess.check_output(["sh", "-c", script, LINE], input=b"resign\nbest\nresign\nthe rest\n")
assert rest == b"the rest\n"
with open("dialog.txt") as dialog, open("reasons.txt") as reasons, open("resigned.svg") as saved:
    text, picture = dialog.read(), saved.read()
    assert reasons.read().startswith("nightshift: Amber can't resign")
assert "\nCobalt resigns.\n" in text and "\nAmber wins by " in text
assert ">Cobalt has lost.<" in picture
assert picture == subprocess.check_output([PROGRAM, "--line", LINE], text=True)


def quit_with_name(name):
    """Returns the arguments to resume with, and what was said on standard error."""
    command = [PROGRAM, "--line", "SS", "--play", "both", "--report", b"--out=" + name]
    left = subprocess.run(command, input=b"3-2\nquit\n", capture_output=True)
    assert left.returncode == 3
    return left.stdout.split(b"Resume with: ")[1], left.stderr


# A real shell reads the name back. U+10FEFF is how the runtime would show a byte that isn't UTF-8.
os.mkdir("names")
os.chdir("names")
for name in [bytes(range(1, 128)).replace(b"/", b""), b"-it's", b"~", "é\U0010feff".encode()]:
    arguments, warning = quit_with_name(name)
    subprocess.run(["sh", "-c", b'"$PROGRAM" > /dev/null ' + arguments], input=b"4-3\n", check=True)
    assert os.listdir(b".") == [name] and not warning
    os.remove(name)

arguments, warning = quit_with_name(b"caf\xe9.txt")
assert arguments == b"--line SS --play both --report 3-2\n" and b"--out is left out" in warning
