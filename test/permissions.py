#!/usr/bin/env python3
"""Checks all that the built program prints when it may not save. Stet's runtime adds lines of its own
to some denials, which a simulated machine doesn't show.
"""
import ctypes, json, os, re, shutil, tempfile
from game import Game, start

FOLDER = os.path.abspath(".local/state/same-clips")
SAVE = f"{FOLDER}/save"
# A name is shown in quotes unless it's one short, plain word.
SHOWN = SAVE if re.fullmatch(r"[\w.:/-]{1,63}", SAVE, re.ASCII) else f'"{SAVE}"'
DENIED = "it can't be written (access is denied)"
PR_CAPBSET_DROP, CAP_DAC_OVERRIDE, CAP_DAC_READ_SEARCH = 24, 1, 2


def obey_permissions():
    """Makes permissions bind the game, even if the tests are run by root."""
    if os.geteuid() == 0:
        for capability in CAP_DAC_OVERRIDE, CAP_DAC_READ_SEARCH:
            assert ctypes.CDLL(None).prctl(PR_CAPBSET_DROP, capability, 0, 0, 0) == 0


def refusal(reason):
    return 1, [f"same-clips: can't use {SHOWN}: {reason}. To play without saving, use --no-save."]


def unsaved(reason):
    return 1, [f"same-clips: your progress wasn't saved in {SHOWN}: {reason}"]


def expect(actual, expected):
    assert actual == expected, f"expected {expected}, but got {actual}"


def open_level():
    game = start(obey_permissions)
    game.press("\r", "Must believe")
    return game


# A folder that can't be written is refused in one line.
expect(start(obey_permissions).finish("q"), (0, []))
os.chmod(FOLDER, 0o555)
expect(Game(obey_permissions).finish(), refusal(DENIED))
os.chmod(FOLDER, 0o755)

# Nothing is said on quitting once saving has recovered.
game = open_level()
os.chmod(FOLDER, 0o555)
game.press("h", "not saved")
os.chmod(FOLDER, 0o755)
expect(game.finish("hq"), (0, []))

# If it hasn't, there's just the game's one line.
game = start(obey_permissions)
game.press("\r", "starts DB)")
os.chmod(FOLDER, 0o555)
game.press("h", "not saved")
expect(game.finish("q"), unsaved(DENIED))
os.chmod(FOLDER, 0o755)


# Each obstacle gets the file that the save's name leads to, and returns a function that clears it.
def mode_of(place, mode):
    def obstacle(file):
        path = place(file)
        before = os.stat(path).st_mode
        os.chmod(path, mode)
        return lambda: os.chmod(path, before)

    return obstacle


def in_its_place(make):
    def obstacle(file):
        os.rename(file, "aside")
        make(file)

        def clear():
            os.rename(file, tempfile.mkdtemp(dir=".") + "/obstacle")
            os.rename("aside", file)

        return clear

    return obstacle


OBSTACLES = {
    **{f"a folder with mode {mode:o}": mode_of(os.path.dirname, mode) for mode in (0o555, 0o111, 0)},
    **{f"a file with mode {mode:o}": mode_of(str, mode) for mode in (0o444, 0o200)},
    "a link into a missing folder": in_its_place(lambda file: os.symlink("gone/save", file)),
    "a link to itself": in_its_place(lambda file: os.symlink(file, file)),
    "a folder": in_its_place(os.mkdir),
    "a pipe": in_its_place(os.mkfifo),
}


def expect_one_line(ending, beginning):
    code, lines = ending
    assert code == 1 and len(lines) == 1 and lines[0].startswith(beginning), ending


def check(obstacle, is_linked):
    """Meets the obstacle at the start, on quitting, and for a while during play."""
    shutil.rmtree(FOLDER)
    game, file = open_level(), SAVE
    if is_linked:
        file = os.path.abspath(tempfile.mkdtemp(dir=".")) + "/kept"
        os.rename(SAVE, file)
        os.symlink(file, SAVE)

    clear = obstacle(file)
    game.press("h", "not saved")
    expect_one_line(game.finish("q"), f"same-clips: your progress wasn't saved in {SHOWN}: ")
    expect_one_line(Game(obey_permissions).finish(), f"same-clips: can't use {SHOWN}: ")
    clear()

    game = open_level()
    clear = obstacle(file)
    game.press("h", "not saved")
    clear()
    expect(game.finish("hq"), (0, []))
    with open(file) as save:
        expect(json.load(save)["campaign"][0]["hints"], 2)


# Whatever is in the way, the game prints its one line, or nothing if everything was saved.
for name, obstacle in OBSTACLES.items():
    for is_linked in False, True:
        print(name, "behind a link" if is_linked else "", flush=True)
        check(obstacle, is_linked)
