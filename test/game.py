"""Plays the built program, PROGRAM, on a terminal of its own, with the current folder as its home."""
import fcntl, os, pty, re, select, signal, struct, termios, time

LEAVE_FULL_SCREEN = b"\x1b[?1049l"
ESCAPE = rb"\x1b\[[0-?]*[ -/]*[@-~]"


class Game:
    def __init__(self, before_start=lambda: None):
        self.pid, self.terminal = pty.fork()
        if self.pid == 0:
            fcntl.ioctl(0, termios.TIOCSWINSZ, struct.pack("HHHH", 24, 80, 0, 0))
            before_start()
            program = os.environ["PROGRAM"]
            os.execve(program, [program], {"TERM": "xterm", "HOME": os.getcwd()})

    def press(self, keys, expected):
        """Types the keys, and returns the seconds until the program writes what's expected."""
        began, output = time.monotonic(), b""
        os.write(self.terminal, keys.encode())
        while expected.encode() not in output:
            assert select.select([self.terminal], [], [], 10)[0], f"no {expected!r} in {output!r}"
            output += os.read(self.terminal, 65536)
        return time.monotonic() - began

    def exit_code(self):
        return os.waitstatus_to_exitcode(os.waitpid(self.pid, 0)[1])

    def finish(self, keys=""):
        """Types the keys, and returns the exit code and the lines that are left on the terminal."""
        os.write(self.terminal, keys.encode())
        output = b""
        while True:
            assert select.select([self.terminal], [], [], 10)[0], f"it didn't end, after {output!r}"
            try:
                piece = os.read(self.terminal, 65536)
            except OSError:  # This is how Linux reports the end of a terminal's output.
                piece = b""
            if not piece:
                break
            output += piece
        left = output.rpartition(LEAVE_FULL_SCREEN)[2]
        return self.exit_code(), re.sub(ESCAPE, b"", left).decode().splitlines()

    def close_window(self):
        os.close(self.terminal)
        assert self.exit_code() == -signal.SIGHUP


def start(before_start=lambda: None):
    game = Game(before_start)
    game.press("", "Levels")
    return game
