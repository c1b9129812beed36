#!/usr/bin/env python3
"""Runs the built program, PROGRAM, for what a simulated machine can't show: playback in real time, a
window that's really closed, a real kill and lock, and the speed with 1,000 random levels.
src/progress.tests has the rest.
"""
import json, os, statistics, time, unittest
from game import SAVE, Game, move_to_new_home, read_save, start


def write_save(save):
    with open(SAVE, "w") as file:
        json.dump(save, file)


def save_1000_random_levels():
    """Leaves such a save, at its last level. Dealing them all would be slow, so it repeats 20."""
    game = start()
    for _ in range(20):
        game.press("r", "Must believe")
        game.press("h\r\r", "“")
        game.press("l", "Levels")
    game.close_window()
    save = read_save()
    save.update(random=save["random"] * 50, current=1011)
    write_save(save)


def start_over_three_times():
    """Returns the last level's cut, as it's saved a second after each time."""
    game, cuts = start(), []
    for _ in range(3):
        game.press("x", "over? y/n")
        assert game.press("y", "random level") < 0.5
        time.sleep(1)
        cuts.append(read_save()["random"][-1]["progress"]["cut"])
    game.close_window()
    return cuts


class Progress(unittest.TestCase):
    def setUp(self):
        move_to_new_home()

    def expect_at_the_next_start(self, on_the_level):
        game = start()
        game.press("\r", on_the_level)
        game.close_window()

    def test_level_1_is_won_in_real_time_and_saved_in_xdg_state_home(self):
        game = Game(XDG_STATE_HOME=os.path.abspath("state"))
        game.press("", "Bad dog")
        game.press("\r", "1 [A]")
        game.press("a4\r", "► 2 [C]")
        game.press("", "“The dog ate the cake!")
        self.assertEqual(game.finish("q"), (0, []))
        self.assertTrue(read_save("state/same-clips/save")["campaign"][0]["has_been_won"])

    def test_closing_the_window_keeps_a_hint_too_new_to_have_been_saved(self):
        game = start()
        game.press("\rh", "starts D)")
        game.press("h", "starts DB)")
        game.close_window()
        self.expect_at_the_next_start("starts DB)")

    def test_a_second_game_is_refused_and_the_first_goes_on_saving(self):
        first = start()
        code, lines = Game().finish()
        self.assertEqual((code, len(lines)), (1, 1))
        self.assertIn("another game is using it", lines[0])
        first.press("\rh", "starts D)")
        first.close_window()
        self.expect_at_the_next_start("starts D)")

    def test_a_kill_loses_nothing_a_second_old_and_lets_go_of_the_file(self):
        game = start()
        game.press("\rh", "starts D)")
        time.sleep(1)
        game.kill()
        self.expect_at_the_next_start("starts D)")

    def test_with_1000_random_levels_the_start_and_the_keys_are_quick(self):
        save_1000_random_levels()
        game = Game()
        start_time = game.press("", "1012")
        # From the top row of the list, each k brings one more level into view.
        game.press("k" * 22, " 990  The")
        key_times = []
        for number in range(989, 889, -1):
            self.assertNotIn(f" {number}  The", game.screen.text())
            key_times.append(game.press("k", f" {number}  The"))
        key_time = statistics.median(key_times)
        game.close_window()
        print(f"1,000 random levels: {start_time:.3f} s to start, and {key_time:.4f} s for a key")
        self.assertLess(start_time, 1)
        self.assertLess(key_time, 0.05)

    def test_with_1000_random_levels_shuffles_are_saved_and_differ_from_run_to_run(self):
        save_1000_random_levels()
        before = read_save()
        cuts = start_over_three_times()
        self.assertTrue(cuts[0] != cuts[1] != cuts[2], cuts)
        self.assertTrue(all(cut != sorted(cut) for cut in cuts), cuts)
        write_save(before)
        self.assertNotEqual(start_over_three_times(), cuts)


unittest.main()
