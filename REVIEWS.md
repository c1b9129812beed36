# Reviews

## 2027-01-07, at c802811
One bug, in saving. I found none in the puzzle itself.

### Bug: a game that has lost its file to another game later wipes that game's progress
**Input.** Start with no save, and use two terminals.
1. Start game A, and leave it on the list.
2. Remove `save.lock`, or the whole `same-clips` folder.
3. Start game B. Press Enter, `a4`, Enter, Enter, `l`, `r`, `q`. The save now has level 1 won, and a level 13.
4. In A, press `q`. Then start the game again.

**The right answer.** The list says "1 won" and has 13 levels, and A said that it hadn't saved. NOTES.md says that a removed save is made again "unless another game has taken that file meanwhile. Then this one says 'not saved'", and rule 12 is that only a `y` takes away a win or a level.

**What it did.** A printed nothing and exited with 0, and the list says "0 won" and has 12 levels. B's progress is gone for good, though nothing was ever played in A. Ctrl-C or `j` in step 4 loses it too. A does say "not saved" if it's used while B is still running, but it writes over B's save all the same once B has quit.

### For the owner to decide
- **A save that's replaced during play is written over, with no warning.** Start a new game, copy a backup over its save, and press only `q`. The save is a new game again. The same happens to a file that the game would refuse at the start, such as a later version's save. "Quitting loses nothing" may mean just this, but if the backup was moved into place, its only copy is lost.
- **A link into a missing folder is refused for the wrong reason.** After `ln -s gone/x link`, `--save link` says "it can't be written (access is denied)". README.md says that missing folders are made, and during play that same folder is made again.
- **Ctrl-Z doesn't save first.** Press `h`, and `h` and Ctrl-Z straight after it. The second hint is still unsaved five seconds later, and SIGKILL then loses it. `fg`, SIGTERM and closing the window all keep it.
- **A level opens at its top, wherever the picked clip is.** At 30 by 10, open level 11, and press `g`, `l`, Enter. The picked clip is out of sight until the next move.

### What else I tried, all in the built game
- **The puzzle.** I wrote a model from the rules page, and gave it only what the screen shows. It agreed on beliefs, comments' letters, marks, ✓, ✗ and the banner in 640 screenings, over the twelve levels and 148 random ones. Each level's hints win it, each fits in 80 by 24, and no random one is won by more than one order in 30.
- **Starting over,** 268 times. It never gave letter order, the last cut or a win, and it kept the clips and goals.
- **Keys.** Keys in bursts, a question asked or answered twice, clicks and the wheel during a question, pasting, the rules page during a screening, and terminals from 1 by 1 to 500 by 200.
- **Saves.** Restarts, four signals, a terminal that isn't being read, no terminal, and a write that fails and then works. Saves that are cut short, doubled, deeply nested or edited to break a rule, or have the largest count. Odd file names and settings, and a second game by way of a link. With 10,000 random levels, it starts in 0.2 s.
- **Not tried:** a file or folder that the player has no permission for.
