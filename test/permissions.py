#!/usr/bin/env python3
"""Checks all that the built program prints when it may not save. Stet's runtime adds lines of its own
to some denials, which a simulated machine doesn't show.
"""
import ctypes, os, re, tempfile, unittest
from collections import namedtuple
from game import SAVE, Game, move_to_new_home, read_save, start

PR_CAPBSET_DROP, CAP_DAC_OVERRIDE, CAP_DAC_READ_SEARCH = 24, 1, 2


def obey_permissions():
    """Makes permissions bind the game, even if the tests are run by root."""
    if os.geteuid() == 0:
        for capability in CAP_DAC_OVERRIDE, CAP_DAC_READ_SEARCH:
            assert ctypes.CDLL(None).prctl(PR_CAPBSET_DROP, capability, 0, 0, 0) == 0


def shown_name():
    """A name is shown in quotes unless it's one short, plain word."""
    name = os.path.abspath(SAVE)
    return name if re.fullmatch(r"[\w.:/-]{1,63}", name, re.ASCII) else f'"{name}"'


def refusal(reason):
    advice = "To play without saving, use --no-save."
    return 1, [f"same-clips: can't use {shown_name()}: {reason}. {advice}"]


def unsaved(reason):
    return 1, [f"same-clips: your progress wasn't saved in {shown_name()}: {reason}"]


def with_mode(mode, find_path):
    def put(file):
        path = find_path(file)
        before = os.stat(path).st_mode
        os.chmod(path, mode)
        return lambda: os.chmod(path, before)

    return put


def folder_with_mode(mode):
    return with_mode(mode, os.path.dirname)


def file_with_mode(mode):
    return with_mode(mode, lambda file: file)


def in_its_place(make):
    def put(file):
        os.rename(file, "aside")
        make(file)

        def clear():
            os.rename(file, tempfile.mkdtemp(dir=".") + "/obstacle")
            os.rename("aside", file)

        return clear

    return put


CHANGED = "something else has changed it"
UNREADABLE = "it can't be read (access is denied)"
UNWRITABLE = "it can't be written (access is denied)"

# `put` gets the file that the save's name leads to, and returns a function that clears the obstacle.
# The other two are the reasons that the game gives.
Obstacle = namedtuple("Obstacle", "put on_quitting at_the_start")

OBSTACLES = {
    "a folder with mode 555": Obstacle(folder_with_mode(0o555), UNWRITABLE, UNWRITABLE),
    "a folder with mode 111": Obstacle(folder_with_mode(0o111), UNWRITABLE, UNWRITABLE),
    "a folder with mode 0": Obstacle(folder_with_mode(0), UNWRITABLE, UNREADABLE),
    "a file with mode 444": Obstacle(file_with_mode(0o444), UNWRITABLE, UNWRITABLE),
    "a file with mode 200": Obstacle(file_with_mode(0o200), UNREADABLE, UNREADABLE),
    "a link into a missing folder": Obstacle(
        in_its_place(lambda file: os.symlink("gone/save", file)), UNWRITABLE, UNWRITABLE
    ),
    "a link to itself": Obstacle(
        in_its_place(lambda file: os.symlink(file, file)),
        "it can't be written (the path or the operation is invalid)",
        "it can't be read (the path or the operation is invalid)",
    ),
    "a folder": Obstacle(in_its_place(os.mkdir), CHANGED, "it can't be read (it's a folder)"),
    "a pipe": Obstacle(
        in_its_place(os.mkfifo),
        CHANGED,
        "it can't be read (it's a pipe, a socket or a device that can't be used here)",
    ),
}


def open_level(showing="Must believe"):
    game = start(obey_permissions)
    game.press("\r", showing)
    return game


def move_save_and_link_it_back():
    file = os.path.abspath(tempfile.mkdtemp(dir=".")) + "/kept"
    os.rename(SAVE, file)
    os.symlink(file, SAVE)
    return file


class Permissions(unittest.TestCase):
    def test_with_nothing_in_the_way_nothing_is_printed(self):
        move_to_new_home()
        self.assertEqual(start(obey_permissions).finish("q"), (0, []))

    def test_an_obstacle_gets_one_line_and_nothing_once_it_is_cleared(self):
        for name, obstacle in OBSTACLES.items():
            for is_linked in False, True:
                with self.subTest(name, is_linked=is_linked):
                    self.meet(obstacle, is_linked)

    def meet(self, obstacle, is_linked):
        """Meets the obstacle on quitting, at the start, and for a while during play."""
        move_to_new_home()
        game = open_level()
        file = move_save_and_link_it_back() if is_linked else os.path.abspath(SAVE)

        clear = obstacle.put(file)
        game.press("h", "not saved")
        self.assertEqual(game.finish("q"), unsaved(obstacle.on_quitting))
        self.assertEqual(Game(obey_permissions).finish(), refusal(obstacle.at_the_start))
        clear()

        game = open_level()
        clear = obstacle.put(file)
        game.press("h", "not saved")
        clear()
        self.assertEqual(game.finish("hq"), (0, []))
        self.assertEqual(read_save(file)["campaign"][0]["hints"], 2)
        open_level(showing="starts DB)").close_window()


unittest.main()
