#!/usr/bin/env python3
"""Checks all that the built program prints when it may not save. Stet's runtime adds lines of its own
to some denials, which a simulated machine doesn't show.
"""
import ctypes, os, re
from game import Game, start

FOLDER = os.path.abspath(".local/state/same-clips")
SAVE = f"{FOLDER}/save"
# A name is shown in quotes unless it's one short, plain word.
SHOWN = SAVE if re.fullmatch(r"[\w.:/-]{1,63}", SAVE, re.ASCII) else f'"{SAVE}"'
DENIED = "it can't be written (access is denied)"
PR_CAPBSET_DROP, CAP_DAC_OVERRIDE, CAP_DAC_READ_SEARCH = 24, 1, 2


def obey_permissions():
    """Makes permissions bind the game, even if the tests are run by root."""
    if os.geteuid() == 0:
        for capability in CAP_DAC_OVERRIDE, CAP_DAC_READ_SEARCH:
            assert ctypes.CDLL(None).prctl(PR_CAPBSET_DROP, capability, 0, 0, 0) == 0


def refusal(reason):
    return 1, [f"same-clips: can't use {SHOWN}: {reason}. To play without saving, use --no-save."]


def unsaved(reason):
    return 1, [f"same-clips: your progress wasn't saved in {SHOWN}: {reason}"]


def expect(actual, expected):
    assert actual == expected, f"expected {expected}, but got {actual}"


def open_level():
    game = start(obey_permissions)
    game.press("\r", "Must believe")
    return game


# A folder that can't be written is refused in one line.
expect(start(obey_permissions).finish("q"), (0, []))
os.chmod(FOLDER, 0o555)
expect(Game(obey_permissions).finish(), refusal(DENIED))
os.chmod(FOLDER, 0o755)

# Nothing is said on quitting once saving has recovered.
game = open_level()
os.chmod(FOLDER, 0o555)
game.press("h", "not saved")
os.chmod(FOLDER, 0o755)
expect(game.finish("hq"), (0, []))

# If it hasn't, there's just the game's one line.
game = start(obey_permissions)
game.press("\r", "starts DB)")
os.chmod(FOLDER, 0o555)
game.press("h", "not saved")
expect(game.finish("q"), unsaved(DENIED))
os.chmod(FOLDER, 0o755)
