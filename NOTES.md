# Notes

## Open questions
- Is an extra line acceptable in three rare cases? Stet's runtime prints its own advice, against rule 16, and has no switch for that. None of them writes over anything, and in the first two that line is all that tells the player what to remove.
  - The save or its lock is in a folder such as /tmp, and belongs to another user or has a second hard link.
  - A half-written save can't be removed, as after a crash under sudo.
  - The save's folder is removed, or the save becomes a link, while a save is waiting for the disk. The next try works.
- Should a `HOME` that doesn't begin with `/` count as unset too? The owner only named `XDG_STATE_HOME`, but progress would depend on the starting folder in just the same way. So it does, and with neither the game refuses to start. `--save` reaches a save that was made that way.

## Rules that must always hold
1. A viewer's belief comes only from the clips that they saw before leaving, and still recall. A clip that they saw and forgot may be their reason for leaving, and for nothing else. What I put before they arrive or after they leave changes nothing.
2. Every comment points to at least one clip, and only to clips that its writer saw. They're the clips that are really its reason.
3. Nobody is blamed or thanked by a viewer who never saw them.
4. The same order always gets the same reactions.
5. Every level can be won, and none is won before I've moved a clip, even after I start it over.
6. I win exactly when every viewer believes what the level asks.
7. A video uses every clip once, so moving clips about never loses or doubles one.
8. Every viewer watches, leaves and picks a face as their stated habits say.
9. The letters, the marks of who saw what, and the ✓ and ✗ tell the truth about the order that was screened.
10. Starting the game again gives me back every level just as I left it, and no file can make it break its rules.
11. However the game stops, the file holds a whole save. A file that it refuses is never changed.
12. Only a `y` to "Start level 3 over?" or "Delete level 14?" takes away a win, a hint or a level, and only from the level that it named.
13. Starting over changes only the level that was named, and leaves its clips, letters, viewers and goals as they were.
14. Every screening adds one to its level's count, short of the largest count that the game can hold.
15. A game never writes over contents that it didn't read at its start or write itself, unless they arrive at the very instant of a save.
16. Unless I gave `--no-save`, `q` either leaves my progress in the file and prints nothing, or tells me in one line why it didn't.

## Other rules
- The rules page (`?`, in src/rules.stet) says how viewers think, and has to match what they do and src/habits.stet.
- A level has four to seven clips and one to three viewers, so that it fits in 80 by 24. Its clips are lettered from A, and an eighth would be H, the hint key.
- In a smaller terminal, a move scrolls to the picked clip, and a hint scrolls to the hint. A screening doesn't scroll, so the player can watch the clips or the viewers.
- Below 30 by 10 the game still takes keys, and gives no message.
- The menu leaves out its opening words below 18 rows, and a narrow one cuts short each level's list of viewers.
- A clip keeps its letter wherever it's moved, and comments point to clips by letter.
- Any order that meets the goals wins, and not just the one that they were taken from. It has to be screened first.
- Every level is open from the start. It stays won, and keeps its cut, comments and hints, until the player starts it over or deletes it.
- Starting a level over puts its clips in an order drawn by chance, and picks the one in place 1. That's never letter order, the cut from just before or an order that wins, and it varies from one start over to the next and from run to run. A new game and a newly dealt level open in letter order.
- Comments stay up while the player recuts, and say which order they were about.
- Two dull shots means two in all, and not two in a row.
- A viewer who recalls only three clips keeps the last three that they saw before leaving.
- Hints and screenings are counted, but cost nothing. Each hint gives one more clip from the start of the order that the goals were taken from.
- In a random level, no two viewers have the same goal, and at least two of the goals name somebody. Random levels differ from run to run.
- "At most one order in 30 wins" is how levels are dealt, and is no reason to refuse a save.
- The game opens on the list, at the level that the player was last on. Each level has the same clip picked as before, but none is held, and a screening that was playing has ended and counts.
- Quitting, Ctrl-C, SIGTERM or closing the window loses nothing, unless the last save fails. Being killed loses at most the last second, if the game is running and the disk keeps up. It can lose more after Ctrl-Z, or on a very slow disk.
- With 1,000 random levels, the game starts within a second, keys feel immediate, and the list's columns line up.
- If the save on quitting fails, the game says why once the terminal is back. Then `q` exits with 1, even with nothing played, while Ctrl-C and signals end it as they always do.
- Any key but `y` only cancels a question, though Ctrl-C still stops the game. Picking another level with the mouse cancels it too.
- After a level is deleted, the pick goes to the one that takes its place, or else the last. On the first twelve, `d` does nothing.
- The questions and "not saved" can be read down to 30 by 10.
- A new game's save is written as the game starts. A link is followed, so it shares a lock with the file that it leads to, and one into a missing folder is refused. The `.lock` file stays after the game ends, and means nothing by itself.
- If the save or its folder is removed during play, the next save makes it again, unless another game has taken that file meanwhile. Then this one says "not saved", and the reason is "another game is using it" for as long as that game has the lock.
- Each save goes where the save's name leads at that moment, even if a link has been made, changed or removed during play. The lock stays beside the file that it led to at the start.
- An earlier save of the same game counts as a change, and so does a folder. So does a file from elsewhere that happens to hold what the game was about to write. What the game's own failed save left doesn't.
- A file that can't be read during play isn't written over, and the reason is "it can't be read".
- A save from a later version, with fields that this one doesn't know, is refused.
- In a refusal or a failed save's line, the file's name is in quotes if it has over 63 bytes, or anything but ASCII letters, digits and `- _ . : /`.
