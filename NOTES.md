# Notes

## Rules that must always hold
1. Every viewer watches, leaves and picks a face as their stated habits say.
2. A viewer's belief comes only from the clips that they saw and still recall, so they never blame or thank somebody they didn't see. Clips before they arrive or after they leave change nothing, and a forgotten clip can only be their reason for leaving.
3. Every comment points to at least one clip. Those clips are really its reason, and its writer saw them all.
4. The same order always gets the same reactions.
5. Every level can be won, and none is won before a clip has moved, even after starting over.
6. The player wins exactly when a screening leaves every viewer believing what the level asks, whichever order does it.
7. A video uses every clip once.
8. The letters, the marks of who saw what, and the ✓ and ✗ tell the truth about the order that was screened.
9. Every screening adds one to its level's count, short of the largest count that the game can hold.
10. Only a `y` to "Start level 3 over?" or "Delete level 14?" takes away a win, a hint or a level, and it changes only the level that was named. Starting over keeps that level's clips, letters, viewers, goals and the order that its hints spell.
11. Starting the game again gives back every level just as it was left, and no file can make the game break its rules.
12. However the game stops, the file holds a whole save. The game never changes a file that it refuses, or contents that it didn't read at its start or write itself, unless they arrive at the very instant of a save.
13. Unless `--no-save` was given, `q` either leaves the progress in the file and prints nothing, or says in one line why it didn't. A refusal to start is one line too. The limit on both is that Stet's runtime adds a line of its own in three rare cases, none of which writes over anything:
    - The save or its lock is in a folder such as /tmp, and belongs to another user or has a second hard link.
    - A half-written save can't be removed, as after a crash under sudo.
    - The save's folder is removed, or the save becomes a link, while a save is waiting for the disk. The next try works.

## Other rules
### Levels
- A level has four to seven clips and one to three viewers, so that it fits in 80 by 24. Its clips are lettered from A, and an eighth would be H, the hint key.
- Two dull shots means two in all, and not two in a row. A viewer who recalls only three clips keeps the last three that they saw before leaving.
- A comment points to the two shots of the change, the faces that fit its writer's habit, and whatever drove them away. If nothing happened, it points to the shots of the thing that they recall, or if there are none, to all that they recall.
- Every level is open from the start, and its clips begin in letter order. It stays won, and keeps its cut, comments and hints, until it's started over or deleted.
- Starting over clears the win, the comments, the hints and the count of screenings, shuffles the clips and picks the one in place 1. The order is never letter order, the cut from just before or one that wins, and it varies from one start over to the next and from run to run.
- Hints and screenings are counted, but cost nothing. Each hint gives one more clip from the start of the order that the goals were taken from.
- A random level has six or seven different shots of one story, and three different regular viewers. No two of its goals are the same, and at least two name somebody. Random levels differ from run to run.
- A random level is dealt only if at most one order in 30 wins it, but being easier than that is no reason to refuse a save.
- After a level is deleted, the pick goes to the one that takes its place, or else the last.

### The screen
- Comments, with their ✓ and ✗, stay up while the player recuts, and say which order they were about. The marks of who saw what, and the winning banner, are only shown with the order that was screened.
- Any key but `y` only cancels a question, though Ctrl-C still stops the game. Picking another level with the mouse cancels it too.
- In a small terminal, the list keeps the picked level in view, a move scrolls to the picked clip, and a hint scrolls to the hint. A screening doesn't scroll, so the player can watch the clips or the viewers.
- A level opens at its top, so in a small window the picked clip can be out of sight until the next move.
- Below 34 columns, a long word in a caption can break.
- The list leaves out its opening words below 18 rows, and a narrow one cuts short each level's viewers.
- Down to 30 by 10, a level and the rules page keep all their text, and the questions and "not saved" can be read. Below that the game still takes keys, and gives no message.
- With 1,000 random levels, the game starts within a second, keys feel immediate, and the list's columns line up.

### Saving
- A `HOME` that doesn't begin with `/` counts as unset, just as such an `XDG_STATE_HOME` does. With neither, the game refuses to start unless it's given `--save` or `--no-save`.
- A missing file means a new game, whose save and folders are made as it starts. A link is followed, so it shares a lock with the file that it leads to, and one into a missing folder is refused.
- The lock is an empty file beside the save, with `.lock` added to its name. It stays after the game ends, and means nothing by itself.
- A save is refused if it has fields that this version doesn't know, or progress that no play could lead to, such as a win without a screening that could have won.
- The game opens on the list, at the level that the player was last on. Each level has the same clip picked as before, but none is held, and a screening that was playing has ended and counts.
- Quitting, Ctrl-C, SIGTERM or closing the window loses nothing, unless the last save fails. Being killed loses at most the last second, if the game is running and the disk keeps up. It can lose more after Ctrl-Z, or on a very slow disk.
- If the last save fails, the game says why once the terminal is back. Then `q` exits with 1, even with nothing played. Ctrl-C exits with 130, and a signal ends the game by that signal, whether or not the save worked.
- Each save goes where the save's name leads at that moment, even if a link has been made, changed or removed during play. The lock stays beside the file that it led to at the start.
- If the save or its folder is removed during play, the next save makes it again. While another game has the lock, that save fails, and the reason is "another game is using it".
- Only a file's contents say whether something else has changed it, so a copy of the save, or a link to it, is no change. Nor is what the game's own failed save left. An earlier save of the same game is a change, and so is a folder, or a file from elsewhere that happens to hold what the game was about to write.
- A file that can't be read during play isn't written over, and the reason is "it can't be read".
- In a refusal or a failed save's line, the file's name is in quotes if it has over 63 bytes, or anything but ASCII letters, digits and `- _ . : /`.
