#!/usr/bin/env python3
# Sends real signals to the built program, $PROGRAM, which has to end by each of them promptly.
import fcntl
import os
import pty
import signal
import subprocess
import termios
import time
from subprocess import PIPE, STDOUT

COMMAND = [os.environ["PROGRAM"], "--line", "SSSS.SS", "--play", "amber", "--out", "match.svg"]
SIGNALS = [signal.SIGINT, signal.SIGTERM, signal.SIGHUP]

signal.alarm(120)
for number in SIGNALS:  # Whatever runs this script may have ignored them.
    signal.signal(number, signal.SIG_DFL)

RESUME = subprocess.run(COMMAND, input=b"5-4\nquit\n", stdout=PIPE).stdout.splitlines(True)[-1]


def read_position(screen):
    text = b""
    while not (b"may bow: " in text and text.endswith(b"\n")):
        text += os.read(screen, 1) or exit("the output ended before a position")


def at_second_position(**options):
    tool = subprocess.Popen(COMMAND, stdin=PIPE, stdout=PIPE, bufsize=0, **options)
    read_position(tool.stdout.fileno())
    tool.stdin.write(b"5-4\n")
    read_position(tool.stdout.fileno())
    return tool


def check_end(tool, number):
    try:
        assert tool.wait(10) == -number, tool.returncode
    finally:
        tool.kill()
    assert os.listdir() == []


def while_waiting(number):
    tool = at_second_position(stderr=PIPE)
    tool.stdin.write(b"5-6")
    tool.send_signal(number)
    check_end(tool, number)
    assert (tool.stdout.read(), tool.stderr.read()) == (b"\n" + RESUME, b"")


# In a pipeline, the signal ends the writer too. Its last, unfinished line mustn't be played.
def with_the_end_of_input(number):
    tool = at_second_position()
    tool.stdin.write(b"5-6")
    time.sleep(0.02)
    tool.send_signal(number)
    tool.stdin.close()
    check_end(tool, number)
    assert tool.stdout.read() == b"\n" + RESUME


def with_closed_output(number):
    tool = at_second_position(stderr=STDOUT)
    tool.stdout.close()
    tool.send_signal(number)
    check_end(tool, number)


def with_output_that_nobody_reads(number):
    tool = at_second_position(stderr=STDOUT)
    tool.stdin.write(b"hint\n" * 5000)
    time.sleep(0.5)
    tool.send_signal(number)
    check_end(tool, number)


def ctrl_c_on_a_terminal():
    keyboard, terminal = pty.openpty()
    tool = subprocess.Popen(COMMAND, stdin=terminal, stdout=PIPE, start_new_session=True,
                            preexec_fn=lambda: fcntl.ioctl(0, termios.TIOCSCTTY))
    read_position(tool.stdout.fileno())
    os.write(keyboard, b"5-4\n")
    read_position(tool.stdout.fileno())
    os.write(keyboard, b"5-6\x03")
    check_end(tool, signal.SIGINT)
    assert tool.stdout.read() == b"\n" + RESUME


def under_nohup():
    tool = at_second_position(preexec_fn=lambda: signal.signal(signal.SIGHUP, signal.SIG_IGN))
    tool.send_signal(signal.SIGHUP)
    assert tool.communicate(b"quit\n")[0] == RESUME and tool.returncode == 3


for number in SIGNALS:
    for _ in range(20):  # These two race with the program.
        while_waiting(number)
        with_the_end_of_input(number)
    with_closed_output(number)
    with_output_that_nobody_reads(number)
ctrl_c_on_a_terminal()
under_nohup()
