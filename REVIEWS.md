# Reviews

## 2027-01-07, at c802811
One bug, in saving. I found none in the puzzle itself.

### Bug: a game that has lost its file to another game later wipes that game's progress
**Input.** Start with no save, and use two terminals.
1. Start game A, and leave it on the list.
2. Remove `save.lock`, or the whole `same-clips` folder.
3. Start game B. Press Enter, `a4`, Enter, Enter, `l`, `r`, `q`. The save now has level 1 won, and a level 13.
4. In A, press `q`. Then start the game again.

**The right answer.** The list says "1 won" and has 13 levels, and A said that it hadn't saved. NOTES.md says that a removed save is made again "unless another game has taken that file meanwhile. Then this one says 'not saved'", and rule 12 is that only a `y` takes away a win or a level.

**What it did.** A printed nothing and exited with 0, and the list says "0 won" and has 12 levels. B's progress is gone for good, though nothing was ever played in A. Ctrl-C or `j` in step 4 loses it too. A does say "not saved" if it's used while B is still running, but it writes over B's save all the same once B has quit.

### For the owner to decide
- **A save that's replaced during play is written over, with no warning.** Start a new game, copy a backup over its save, and press only `q`. The save is a new game again. The same happens to a file that the game would refuse at the start, such as a later version's save. "Quitting loses nothing" may mean just this, but if the backup was moved into place, its only copy is lost.
- **A link into a missing folder is refused for the wrong reason.** After `ln -s gone/x link`, `--save link` says "it can't be written (access is denied)". README.md says that missing folders are made, and during play that same folder is made again.
- **Ctrl-Z doesn't save first.** Press `h`, and `h` and Ctrl-Z straight after it. The second hint is still unsaved five seconds later, and SIGKILL then loses it. `fg`, SIGTERM and closing the window all keep it.
- **A level opens at its top, wherever the picked clip is.** At 30 by 10, open level 11, and press `g`, `l`, Enter. The picked clip is out of sight until the next move.

### What else I tried, all in the built game
- **The puzzle.** I wrote a model from the rules page, and gave it only what the screen shows. It agreed on beliefs, comments' letters, marks, ✓, ✗ and the banner in 640 screenings, over the twelve levels and 148 random ones. Each level's hints win it, each fits in 80 by 24, and no random one is won by more than one order in 30.
- **Starting over,** 268 times. It never gave letter order, the last cut or a win, and it kept the clips and goals.
- **Keys.** Keys in bursts, a question asked or answered twice, clicks and the wheel during a question, pasting, the rules page during a screening, and terminals from 1 by 1 to 500 by 200.
- **Saves.** Restarts, four signals, a terminal that isn't being read, no terminal, and a write that fails and then works. Saves that are cut short, doubled, deeply nested or edited to break a rule, or have the largest count. Odd file names and settings, and a second game by way of a link. With 10,000 random levels, it starts in 0.2 s.
- **Not tried:** a file or folder that the player has no permission for.

## 2027-01-07, a second review, at e28d8fd
Two more bugs, both in saving, of which the second is small. I found none in the puzzle. The code hasn't changed since the review above, so its bug is still open.

### Bug: once the save is moved and linked back during play, a second game gets in, and its progress is wiped
**Input.** Start with no save, and use two terminals.
1. Start game A, and leave it on the list.
2. In `~/.local/state/same-clips`, run `mv save ~/kept && ln -s ~/kept save`, as you might to keep the save in a folder that's backed up.
3. Start game B. Press Enter, `a4`, Enter, Enter, `l`, `r`, `l`. The list says "1 won" and has 13 levels. Press `q`.
4. In A, press `q`. Then start the game again.

**The right answer.** B is refused with "another game is using it", as it is if step 2 is left out or comes first. README.md says that a file in use is refused, and NOTES.md that a link "shares a lock with the file that it leads to". Failing that, B's win and level are kept, by rule 12.

**What it did.** B started and saved. A printed nothing and exited with 0, and the list says "0 won" and has 12 levels. Unlike in the bug above, `save.lock` is never touched, so test a fix for that one against this too.

### Bug: a save folder that can't be written is refused with two lines
**Input.** Start the game, and press `q`. Run `chmod 555 ~/.local/state/same-clips`, and start it again. Root has to drop CAP_DAC_OVERRIDE to see this, as I did.

**The right answer.** One line, with the file, the reason and `--no-save`. README.md says that the game refuses to start "with one line".

**What it did.** It exited with 1, but printed this before the right line:

    A save was denied, because the file's folder isn't writable. The new contents have to be written there before they replace the old. (said once an hour)

That line also appears when nothing was lost. Open a level, run `chmod 555` on the folder, and press `h`. Run `chmod 755`, and press `h`, `q`. Both hints are saved and the exit code is 0, but all that the player is told on leaving is that a save was denied.

### For the owner to decide
- **On a slow disk, a kill loses more than the last second, and nothing says "not saved".** With each sync delayed by a second, press Enter, `a4`, Enter, Enter, wait two seconds, and send SIGKILL. The save has the cut, but not the screening or the win. `q`, Ctrl-C, SIGTERM and SIGHUP kept the win even at three seconds a sync.
- **A relative `XDG_STATE_HOME` is followed.** With `XDG_STATE_HOME=rel`, the save goes under the folder that the game starts in, so progress would seem lost from any other. The XDG convention is to ignore such a value.
- **At 30 columns, a caption can break in the middle of a word.** In level 8, clip F reads "The lif" and then "eguard".

### What else I tried, all in the built game
- **Permissions,** which the review above left out. A save, folder or lock that can't be read or written at the start, and a save or folder that becomes so during play and is then mended. A private save stays private.
- **Files.** A limit on file size, failing syncs, hard links, chains and loops of links, linked folders, a lock that's a pipe or a folder, and names that are very long or aren't UTF-8. Of six games started together, just one got in, ten times out of ten.
- **Restarts.** After each of 25 runs of 400 random moves, with deleting and starting over, every level's screen came back the same, 4,578 screens in all. After each of 100 kills during play, the save loaded.
- **Dealing.** With `n` held down, the game and its saves keep up. The slowest of 400 deals took 19 ms, and SIGTERM during a burst of 2,000 lost none.
- **The screen.** The twelve briefs against their goals, and level 11's marks and thoughts at each clip of a screening. Resizing through 60 small sizes, with moves and hints scrolled into view at each. Tab, Alt, capitals and stray bytes in a level, and twelve keys that aren't `y` at a question.
