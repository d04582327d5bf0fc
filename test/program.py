"""Runs the built program, $PROGRAM, for the scripts in Python."""
import collections
import os
import subprocess
import time

MAX_SECONDS = 10

Result = collections.namedtuple("Result", "stdout stderr")


def run(*arguments, stdin=None, exit_code=0, title=None):
    """Checks the exit code and the time. If there's a title, the time is printed after it."""
    start = time.monotonic()
    done = subprocess.run([os.environ["PROGRAM"], *arguments], stdin=stdin, capture_output=True)
    seconds = time.monotonic() - start
    if title:
        print(f"{title}: {seconds:.3f} s")
    assert done.returncode == exit_code, (done.returncode, done.stderr)
    assert seconds < MAX_SECONDS, "too slow"
    return Result(done.stdout.decode(), done.stderr.decode())
