"""Plays the built program, PROGRAM, on a terminal of its own, with the current folder as its home."""
import fcntl, json, os, pty, re, select, signal, struct, tempfile, termios, time

ROWS, COLUMNS = 24, 80
LEAVE_FULL_SCREEN = b"\x1b[?1049l"
END_OF_FRAME = b"\x1b[?2026l"
ESCAPE = r"\x1b\[[0-?]*[ -/]*[@-~]"
SCRIPT_FOLDER = os.getcwd()
SAVE = ".local/state/same-clips/save"


class Screen:
    """The text on the terminal. The game only draws what has changed, so its output won't do."""

    def __init__(self):
        self.clear()
        self.row = self.column = 0

    def clear(self):
        self.cells = [[" "] * COLUMNS for _ in range(ROWS)]

    def draw(self, frame):
        for piece in re.findall(f"{ESCAPE}|.", frame):
            if place := re.fullmatch(r"\x1b\[(\d+);(\d+)H", piece):
                self.row, self.column = int(place[1]) - 1, int(place[2]) - 1
            elif piece == "\x1b[2J":
                self.clear()
            elif piece == "\x1b[2K":
                self.cells[self.row] = [" "] * COLUMNS
            elif len(piece) == 1:
                self.cells[self.row][self.column] = piece
                self.column += 1

    def text(self):
        return "\n".join("".join(row) for row in self.cells)


class Game:
    def __init__(self, before_start=lambda: None, **variables):
        self.screen, self.unread = Screen(), b""
        self.pid, self.terminal = pty.fork()
        if self.pid == 0:
            fcntl.ioctl(0, termios.TIOCSWINSZ, struct.pack("HHHH", ROWS, COLUMNS, 0, 0))
            before_start()
            program = os.environ["PROGRAM"]
            os.execve(program, [program], {"TERM": "xterm", "HOME": os.getcwd(), **variables})

    def press(self, keys, expected):
        """Types the keys, and returns the seconds until a new frame shows what's expected."""
        began = time.monotonic()
        os.write(self.terminal, keys.encode())
        while True:
            while END_OF_FRAME not in self.unread:
                is_ready = select.select([self.terminal], [], [], 10)[0]
                assert is_ready, f"no {expected!r} in\n{self.screen.text()}"
                self.unread += os.read(self.terminal, 65536)
            frame, _, self.unread = self.unread.partition(END_OF_FRAME)
            self.screen.draw(frame.decode())
            if expected in self.screen.text():
                return time.monotonic() - began

    def exit_code(self):
        return os.waitstatus_to_exitcode(os.waitpid(self.pid, 0)[1])

    def finish(self, keys=""):
        """Types the keys, and returns the exit code and the lines that are left on the terminal."""
        os.write(self.terminal, keys.encode())
        output = b""
        while True:
            assert select.select([self.terminal], [], [], 10)[0], f"it didn't end, after {output!r}"
            try:
                piece = os.read(self.terminal, 65536)
            except OSError:  # This is how Linux reports the end of a terminal's output.
                piece = b""
            if not piece:
                break
            output += piece
        left = output.rpartition(LEAVE_FULL_SCREEN)[2]
        return self.exit_code(), re.sub(ESCAPE, "", left.decode()).splitlines()

    def close_window(self):
        os.close(self.terminal)
        assert self.exit_code() == -signal.SIGHUP

    def kill(self):
        os.kill(self.pid, signal.SIGKILL)
        assert self.exit_code() == -signal.SIGKILL


def start(before_start=lambda: None, **variables):
    game = Game(before_start, **variables)
    game.press("", "Levels")
    return game


def move_to_new_home():
    """Goes to an empty folder, so that a check has no save from the ones before it."""
    os.chdir(tempfile.mkdtemp(dir=SCRIPT_FOLDER))


def read_save(path=SAVE):
    with open(path) as file:
        return json.load(file)
