#!/usr/bin/env python3
# Sends real signals to the built program, $PROGRAM. It isn't a shell script, since a shell can't
# tell a signal from an exit code, and its background jobs ignore Ctrl-C.
import os
import resource
import select
import signal
import subprocess
import time
from contextlib import contextmanager
from pathlib import Path
from signal import SIGHUP, SIGINT, SIGPIPE, SIGQUIT, SIGTERM
from subprocess import PIPE

# Seconds to wait for something that should happen at once.
PATIENCE = 20


def write_identity(name, width, height):
    corners = [f"{x} {y} " * 3 for y in (0, height) for x in (0, width)]
    Path(name).write_text(f"frame {width} {height}\ncell {width} {height}\n" + "\n".join(corners))


@contextmanager
def running(arguments, stdin=PIPE, stderr=PIPE, ignored=()):
    def set_signals():
        resource.setrlimit(resource.RLIMIT_CORE, (0, 0))
        for kind in SIGHUP, SIGINT, SIGPIPE, SIGQUIT, SIGTERM:
            signal.signal(kind, signal.SIG_IGN if kind in ignored else signal.SIG_DFL)

    command = [os.environ["PROGRAM"], *arguments.split()]
    with subprocess.Popen(
        command, bufsize=0, stdin=stdin, stdout=PIPE, stderr=stderr, preexec_fn=set_signals
    ) as process:
        try:
            yield process
        finally:
            process.kill()


def wait_for_output(process):
    assert select.select([process.stdout], [], [], PATIENCE)[0], "there's no output"


# Gives warp a row, and waits until it has begun to write. Nothing is taken from its output.
def feed(process, row):
    process.stdin.write(row)
    wait_for_output(process)


# Waits for a signal to end the process, without closing its input or reading its output.
def expect_end_by(kind, process):
    code = process.wait(PATIENCE)
    errors = process.stderr.read()
    assert code == -kind and b"warped" not in errors, (process.args, kind, code, errors)


# A frame of the large grid is far more than a pipe holds, so its output blocks until it's read.
write_identity("small", 2, 4)
write_identity("large", 1000, 1000)
LARGE_ROW = b"rgb" * 1000
Path("frames").write_bytes(LARGE_ROW * 1000)

# One Ctrl-C stops warp without --pad.
with running("warp small") as warp:
    feed(warp, b"abcdef")
    warp.send_signal(SIGINT)
    expect_end_by(SIGINT, warp)

# It stops either command while that's still reading its grid.
os.mkfifo("pipe")
for arguments in "plan pipe", "warp pipe --pad":
    with running(arguments) as process, open("pipe", "wb"):
        process.send_signal(SIGINT)
        expect_end_by(SIGINT, process)

# It stops a warp of a regular file, even one that's open for writing too, or partly read.
for name, mode, offset in [
    ("frames", "rb", 0),
    ("", "rb", 0),
    ("-", "rb", 0),
    ("/dev/stdin", "rb", 0),
    ("", "r+b", 0),
    ("", "rb", len(LARGE_ROW)),
]:
    with open("frames", mode, buffering=0) as frames:
        frames.seek(offset)
        with running(f"warp large {name} --pad", PIPE if name == "frames" else frames) as warp:
            wait_for_output(warp)
            warp.send_signal(SIGINT)
            expect_end_by(SIGINT, warp)

# Other signals stop warp --pad, whether it's waiting to read or to write.
for kind in SIGHUP, SIGQUIT, SIGTERM:
    for grid, row in ("small", b"abcdef"), ("large", LARGE_ROW):
        with running(f"warp {grid} --pad") as warp:
            feed(warp, row)
            if grid == "large":
                warp.stdin.close()
            time.sleep(0.1)
            warp.send_signal(kind)
            expect_end_by(kind, warp)

# So does a reader that goes away, and there's no message.
with running("warp small --pad") as warp:
    feed(warp, b"abcdef")
    warp.stdout.close()
    warp.stdin.close()
    assert (warp.wait(PATIENCE), warp.stderr.read()) == (-SIGPIPE, b"")

# Signals that were ignored at the start stay ignored, as under nohup or after a script's &.
with running("warp small --pad", ignored=[SIGHUP, SIGINT]) as warp:
    feed(warp, b"abcdef")
    for kind in SIGINT, SIGHUP, SIGINT:
        warp.send_signal(kind)
        time.sleep(0.3)
    assert warp.communicate(timeout=PATIENCE)[0] == b"abcdef" * 4 and warp.returncode == 0
