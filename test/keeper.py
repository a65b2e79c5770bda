"""Helps the scripts here to type into the built program, PROGRAM, on a terminal of its own."""
import fcntl
import os
import pty
import struct
import termios

HOME, DOWN, CLEAR = "\x1b[H", "\x1b[B", "\x15"


def find(text):
    """The keys that select the first name that contains this text."""
    return f"{HOME}/{CLEAR}{text}\r"


def rename(text, to):
    return f"{find(text)}r{CLEAR}{to}\r"


def type_keys(arguments, keys):
    """Types the keys once the outline is up, and expects them to end the program cleanly."""
    pid, terminal = pty.fork()
    if pid == 0:
        fcntl.ioctl(0, termios.TIOCSWINSZ, struct.pack("HHHH", 24, 80, 0, 0))
        program = os.environ["PROGRAM"]
        os.execvpe("timeout", ["timeout", "--foreground", "120", program, *arguments],
                   {**os.environ, "TERM": "xterm"})

    shown = b""
    while b"Outline" not in shown:
        shown += os.read(terminal, 65536)

    os.write(terminal, keys.encode())
    try:
        while chunk := os.read(terminal, 65536):
            shown += chunk
    except OSError:  # Linux reports a terminal's end this way.
        pass

    os.close(terminal)
    assert os.waitpid(pid, 0)[1] == 0 and b"panic" not in shown, shown[-2000:]
