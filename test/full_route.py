#!/usr/bin/env python3
"""Checks that the built program keeps up with the keys and the clock on Saturday with 40 legs."""
import fcntl, os, pty, re, select, struct, subprocess, termios, time

terminal, inner = pty.openpty()
fcntl.ioctl(inner, termios.TIOCSWINSZ, struct.pack("HHHH", 24, 80, 0, 0))
game = subprocess.Popen(
    [os.environ["PROGRAM"], "--seed", "3", "--day", "saturday"],
    stdin=inner, stdout=inner, stderr=inner, env={**os.environ, "TERM": "xterm-256color"},
)


def press(keys, until, within):
    """Types the keys, and waits for the screen to match a pattern."""
    os.write(terminal, keys)
    deadline, output = time.monotonic() + within, b""
    while not re.search(until, re.sub(rb"\x1b\[[0-9;?]*[a-zA-Z]", b"", output)):
        assert time.monotonic() < deadline, f"it didn't show {until} within {within} seconds"
        if select.select([terminal], [], [], 0.05)[0]:
            output += os.read(terminal, 65536)
        else:
            os.write(terminal, b"\x0c")  # Ctrl-L, since it otherwise sends only what has changed.


try:
    press(b"", until=rb"start the mower", within=10)
    press(b" " + b"ad" * 20, until=rb"Route: 40 legs\. It ends after 16\.", within=2)

    # This is about 3 seconds of driving.
    press(b" ", until=rb"It ends after (13\.[01]|12\.)", within=5)
finally:
    game.kill()
    game.wait()
