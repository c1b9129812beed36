#!/usr/bin/env python3
"""Runs the built program, PROGRAM, for what a simulated machine can't show: a window that's really
closed, a real kill and lock, and the speed with 1,000 random levels. src/progress.tests has the rest.
"""
import json, os, signal, statistics, time
from game import Game, start

END_OF_FRAME = "\x1b[?2026l"

# Closing the window keeps a hint that's too new to have been saved in the background.
game = start()
game.press("\rh", "starts D)")
game.press("h", "starts DB)")
game.close_window()

game = start()
game.press("\r", "starts DB)")
second = Game()
second.press("", "another game is using it")
assert second.exit_code() == 1

# A kill loses nothing that's a second old, and lets go of the file.
game.press("h", "starts DBC)")
time.sleep(1)
os.kill(game.pid, signal.SIGKILL)
game.exit_code()
game = start()
game.press("\r", "starts DBC)")

# Dealing 1,000 levels would be slow, so this repeats 20.
for _ in range(20):
    game.press("l", "Levels")
    game.press("r", "Must believe")
    game.press("h\r\r", "“")
game.close_window()

path = ".local/state/same-clips/save"
with open(path) as file:
    save = json.load(file)
save.update(random=save["random"] * 50, current=1011)
with open(path, "w") as file:
    json.dump(save, file)

game = Game()
start_time = game.press("", "1012")
key_time = statistics.median(game.press("k", END_OF_FRAME) for _ in range(100))
game.close_window()
print(f"1,000 random levels: {start_time:.3f} s to start, and {key_time:.4f} s for a key")
assert start_time < 1 and key_time < 0.05


def shuffle_last_level():
    """Starts the last level over three times, from that same save, and returns the cuts."""
    with open(path, "w") as file:
        json.dump(save, file)
    game, cuts = start(), []
    for _ in range(3):
        game.press("x", "over? y/n")
        assert game.press("y", "random level") < 0.5
        time.sleep(1)
        with open(path) as file:
            cuts.append(json.load(file)["random"][-1]["progress"]["cut"])
    game.close_window()
    return cuts


# Shuffles differ from run to run, and are saved within a second even with that many levels.
cuts = shuffle_last_level()
assert cuts[0] != cuts[1] != cuts[2] and all(cut != sorted(cut) for cut in cuts)
assert shuffle_last_level() != cuts
