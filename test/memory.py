#!/usr/bin/env python3
# Plays many long lines with one of the library's solvers, and measures the memory that it takes.
import os
import random
import subprocess

CLIENT = """\
import night/duel { Line, Replay, Solver }

fn main() {
  var solver = Solver.new()
  for pattern in Env.args() {
    verdict = Replay.play_with(edit solver, Line.parse(pattern), []).opening_verdict
    Console.print("{verdict.favorite.title} by {verdict.margin}")
  }
}
"""

new_client = os.path.join(os.path.dirname(__file__), "new_client.sh")
subprocess.run(["sh", new_client], input=CLIENT, text=True, check=True)
os.chdir("client")
subprocess.run(["stet", "build"], check=True)


def play(lines):
    """Returns each line's verdict, and the seconds of processor time that they took in all."""
    client = subprocess.Popen(["tmp/main", *lines], stdout=subprocess.PIPE, text=True)
    verdicts = client.stdout.read().splitlines()
    _, status, usage = os.wait4(client.pid, 0)
    assert status == 0 and len(verdicts) == len(lines)
    print(f"{len(lines)} lines took {usage.ru_utime:.1f} s and {usage.ru_maxrss * 1024 // 10**6} MB")
    assert usage.ru_maxrss * 1024 < 250_000_000
    return verdicts, usage.ru_utime


def with_gaps(*slots):
    return "".join("." if slot in slots else "S" for slot in range(1, 65))


# A line that the solver returns to has the same verdict.
forty = [with_gaps(k, k + 7, k + 13, k + 22) for k in range(1, 41)]
verdicts, _ = play(forty + forty[:3])
assert verdicts[40:] == verdicts[:3]

# A hundred more matches on the latest line cost less than solving it a few more times would.
_, once = play(forty[:5:4])
_, again = play(forty[:5:4] + [forty[4]] * 100)
assert again < 5 * once

# Lines with their gaps anywhere.
draw = random.Random(1)
play([with_gaps(*draw.sample(range(1, 65), draw.randint(2, 8))) for _ in range(20)])

# The most that a solver holds is a line with each of its tails as a line too, and all the earlier
# positions that it may keep. This line's tails had the most positions of a thousand that were tried.
longest = with_gaps(1, 2, 7, 12, 23)
play([with_gaps(40, 47, 53, 62)[5:]] + [longest[start:] for start in range(64)] + forty[:2])
