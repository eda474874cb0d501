"""What the scripts for large sheets share: a terminal for the built program, and drawn prices."""
import fcntl
import os
import pty
import re
import select
import struct
import subprocess
import termios


class Terminal:
    """Runs the built program, $PROGRAM, on a sheet's file, with a screen of 80 by 24."""

    def __init__(self, path):
        self.keyboard, terminal = pty.openpty()
        fcntl.ioctl(terminal, termios.TIOCSWINSZ, struct.pack("4H", 24, 80, 0, 0))
        command = [os.environ["PROGRAM"], path]
        self.program = subprocess.Popen(command, stdin=terminal, stdout=terminal)
        os.close(terminal)

    def press(self, keys):
        os.write(self.keyboard, keys)

    def wait_for(self, prompt):
        """Returns the words that were drawn while it waited."""
        screen = b""
        while prompt not in screen:
            assert select.select([self.keyboard], [], [], 60)[0], f"it didn't show {prompt}"
            screen += os.read(self.keyboard, 4096)
        # A read may end in the middle of a character.
        text = re.sub(rb"\x1b\[[0-9;?]*[a-zA-Z]", b" ", screen).decode(errors="replace")
        return " ".join(text.split())

    def quit(self):
        self.press(b"q")
        try:
            while os.read(self.keyboard, 4096):
                pass
        except OSError:
            pass  # On Linux, this is how a read says that the program has closed the terminal.
        assert self.program.wait() == 0


def tolerance(below, above):
    """Takes the deviations in micrometers."""
    return {"lower": -below / 1000, "upper": above / 1000}


def lopsided_offers(rng):
    """Draws three irregular prices, for tolerances inside ±0.1. The finer tend to cost more."""
    return [
        {
            "tolerance": tolerance(rng.randrange(most), rng.randrange(most)),
            "price": rng.randrange(1, 50000 // most) / 100,
        }
        for most in (90, 60, 30)
    ]
