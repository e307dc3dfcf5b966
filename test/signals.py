#!/usr/bin/env python3
# Sends real signals to the built program, $PROGRAM. It isn't a shell script, since a shell can't
# tell a signal from an exit code, and its background jobs ignore Ctrl-C.
import itertools
import os
import resource
import select
import signal
import subprocess
import time
from contextlib import contextmanager
from pathlib import Path
from signal import SIGHUP, SIGINT, SIGPIPE, SIGQUIT, SIGTERM
from subprocess import PIPE

# Seconds to wait for something that should happen at once.
PATIENCE = 20


def write_identity(name, width, height):
    corners = [f"{x} {y} " * 3 for y in (0, height) for x in (0, width)]
    Path(name).write_text(f"frame {width} {height}\ncell {width} {height}\n" + "\n".join(corners))


@contextmanager
def running(arguments, stdin=PIPE, ignored=()):
    def set_signals():
        resource.setrlimit(resource.RLIMIT_CORE, (0, 0))
        for kind in SIGHUP, SIGINT, SIGPIPE, SIGQUIT, SIGTERM:
            signal.signal(kind, signal.SIG_IGN if kind in ignored else signal.SIG_DFL)

    command = [os.environ["PROGRAM"], *arguments.split()]
    with subprocess.Popen(
        command, bufsize=0, stdin=stdin, stdout=PIPE, stderr=PIPE, preexec_fn=set_signals
    ) as process:
        try:
            yield process
        finally:
            process.kill()


def wait_for_output(process):
    assert select.select([process.stdout], [], [], PATIENCE)[0], "there's no output"


# Gives warp a row, and waits until it has begun to write. Nothing is taken from its output.
def feed(process, row):
    process.stdin.write(row)
    wait_for_output(process)


# Presses a Ctrl-C that has to be outlasted, and waits until another would count as a second.
def press_first(process):
    process.send_signal(SIGINT)
    time.sleep(1)
    assert process.poll() is None, (process.args, process.returncode)


# Starts warp --pad, and leaves it waiting to read, or blocked in a write.
@contextmanager
def padding(is_blocked):
    with running("warp large --pad" if is_blocked else "warp small --pad") as process:
        feed(process, LARGE_ROW if is_blocked else b"abcdef")
        if is_blocked:
            process.stdin.close()
        time.sleep(0.1)
        yield process


# Waits for a signal to end the process, without closing its input or reading its output.
def expect_end_by(kind, process):
    code = process.wait(PATIENCE)
    errors = process.stderr.read()
    assert code == -kind and b"warped" not in errors, (process.args, kind, code, errors)


# A frame of the large grid is far more than a pipe holds, so its output blocks until it's read.
write_identity("small", 2, 4)
write_identity("large", 1000, 1000)
LARGE_ROW = b"rgb" * 1000
Path("frames").write_bytes(LARGE_ROW * 1000)

# One Ctrl-C changes nothing for a capture, on standard input or through a named pipe.
os.mkfifo("pipe")
Path("lens").write_bytes((Path(__file__).parent / "../examples/lens.grid").read_bytes())
Path("capture").write_bytes(bytes(at % 251 for at in range(500_000)))
with running("warp lens capture --pad") as warp:
    picture, report = warp.communicate(timeout=PATIENCE)
    assert len(picture) == 921_600 and report.endswith(b"\npadded 220 rows\n"), report

for name, target in ("-", ""), ("pipe", "> pipe"):
    with running(f"warp lens {name} --pad") as warp:
        capture = f"{{ head -c 490000 capture; kill -INT {warp.pid}; tail -c 10000 capture; }}"
        writer = subprocess.Popen(f"{capture} {target}", shell=True, stdout=warp.stdin)
        assert warp.communicate(timeout=PATIENCE) == (picture, report)
        assert warp.returncode == 0 and writer.wait(PATIENCE) == 0

# Nor does it disturb a write that's blocked.
with padding(is_blocked=True) as warp:
    press_first(warp)
    assert warp.stdout.read() == LARGE_ROW * 1000 and warp.wait(PATIENCE) == 0
    assert warp.stderr.read().endswith(b"\npadded 999 rows\n")

# A failure keeps its message and its exit code.
with padding(is_blocked=False) as warp:
    press_first(warp)
    message = b"prewarp: the last frame has only 1 of its 24 bytes\n"
    assert warp.communicate(b"abcdef" * 3 + b"A", PATIENCE) == (b"abcdef" * 4, message)
    assert warp.returncode == 2

# One Ctrl-C stops warp without --pad.
with running("warp small") as warp:
    feed(warp, b"abcdef")
    warp.send_signal(SIGINT)
    expect_end_by(SIGINT, warp)

# It stops either command while that's still reading its grid.
for arguments in "plan pipe", "warp pipe --pad":
    with running(arguments) as process, open("pipe", "wb"):
        process.send_signal(SIGINT)
        expect_end_by(SIGINT, process)

# It stops a warp of a regular file, even one that's open for writing too, or partly read.
for name, mode, offset in [
    ("frames", "rb", 0),
    ("", "rb", 0),
    ("-", "rb", 0),
    ("/dev/stdin", "rb", 0),
    ("", "r+b", 0),
    ("", "rb", len(LARGE_ROW)),
]:
    with open("frames", mode, buffering=0) as frames:
        frames.seek(offset)
        with running(f"warp large {name} --pad", PIPE if name == "frames" else frames) as warp:
            wait_for_output(warp)
            warp.send_signal(SIGINT)
            expect_end_by(SIGINT, warp)

# A second Ctrl-C stops warp --pad.
for is_blocked in False, True:
    with padding(is_blocked) as warp:
        press_first(warp)
        warp.send_signal(SIGINT)
        expect_end_by(SIGINT, warp)

# So do other signals, before the first Ctrl-C or after it.
for kind, is_blocked, is_pressed in itertools.product(
    [SIGHUP, SIGQUIT, SIGTERM], [False, True], [False, True]
):
    with padding(is_blocked) as warp:
        if is_pressed:
            press_first(warp)
        warp.send_signal(kind)
        expect_end_by(kind, warp)

# So does a reader that goes away, and there's no message.
for is_pressed in False, True:
    with padding(is_blocked=False) as warp:
        if is_pressed:
            press_first(warp)
        warp.stdout.close()
        warp.stdin.close()
        assert (warp.wait(PATIENCE), warp.stderr.read()) == (-SIGPIPE, b"")

# If SIGPIPE is ignored, the exit code stands in for it.
with running("warp small", ignored=[SIGPIPE]) as warp:
    warp.stdout.close()
    warp.stdin.write(b"abcdef")
    code, errors = warp.wait(PATIENCE), warp.stderr.read()
    assert code == 141 and b"the output is incomplete" in errors, (code, errors)

# Signals that were ignored at the start stay ignored, as under nohup or after a script's &.
with running("warp small --pad", ignored=[SIGHUP, SIGINT]) as warp:
    feed(warp, b"abcdef")
    for kind in SIGINT, SIGHUP, SIGINT:
        warp.send_signal(kind)
        time.sleep(0.3)
    assert warp.communicate(timeout=PATIENCE)[0] == b"abcdef" * 4 and warp.returncode == 0
