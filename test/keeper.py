"""Helps the scripts here to type into the built program, PROGRAM, on a terminal of its own."""
import fcntl
import os
import pty
import signal
import struct
import termios

HOME, DOWN, CLEAR = "\x1b[H", "\x1b[B", "\x15"
STOP_SIGNALS = [signal.SIGINT, signal.SIGTERM, signal.SIGHUP]


def find(text):
    """The keys that select the first name that contains this text."""
    return f"{HOME}/{CLEAR}{text}\r"


def rename(text, to):
    return f"{find(text)}r{CLEAR}{to}\r"


def merge(source, target):
    return f"{find(source)}g{find(target)}g"


def start(arguments, first_text="Outline"):
    """Returns the program's process id and its terminal, once it has shown this text."""
    pid, terminal = pty.fork()
    if pid == 0:
        fcntl.ioctl(0, termios.TIOCSWINSZ, struct.pack("HHHH", 24, 80, 0, 0))
        for stop in STOP_SIGNALS:
            signal.signal(stop, signal.SIG_DFL)

        signal.alarm(120)  # This ends the program if it hangs.
        program = os.environ["PROGRAM"]
        os.execve(program, [program, *arguments], {**os.environ, "TERM": "xterm"})

    wait_for(terminal, first_text)
    return pid, terminal


def wait_for(terminal, text):
    shown = b""
    while text.encode() not in shown:
        shown += os.read(terminal, 65536)


def finish(pid, terminal):
    """Waits for the program to end. Returns its exit code, or minus the signal that ended it."""
    shown = b""
    try:
        while chunk := os.read(terminal, 65536):
            shown += chunk
    except OSError:  # Linux reports a terminal's end this way.
        pass

    os.close(terminal)
    assert b"panic" not in shown, shown[-2000:]
    return os.waitstatus_to_exitcode(os.waitpid(pid, 0)[1])


def type_keys(arguments, keys, first_text="Outline"):
    """Types the keys once this text is up, and expects them to end the program cleanly."""
    pid, terminal = start(arguments, first_text)
    os.write(terminal, keys.encode())
    assert finish(pid, terminal) == 0
