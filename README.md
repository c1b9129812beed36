# Same Clips, Different Story
A terminal puzzle about reordering video clips so that each viewer believes what you want.

A dog looks guilty, a cake stands whole, a plate lies empty and a child licks a spoon. Ada picks the last face that she sees, and Cho leaves after two dull shots. Put the clips in order, screen them, and read the comments:

    “The child ate the cake! First cake [B], then crumbs [C]. It's always
    the last one you see [D].”

Show the crumbs first, and the child baked it. There are twelve levels, and then as many random ones as you like.

## Playing
    stet build
    tmp/main

It's best in a terminal of 80 by 24 or more, and a smaller one, down to 30 by 10, wraps and scrolls. To win the first level, press Enter, type `a4` to send the dog to the end, and press Enter again.

| Key | What it does |
|-|-|
| ↑ ↓, or k j | Picks a clip, or moves the one that you hold |
| Space | Grabs or drops a clip |
| a to g, then 1 to 7 | Picks a clip by its letter, and sends it to that place |
| Enter | Screens your cut, and a second Enter skips to the comments |
| h | Gives a hint |
| n, p, l | Goes to the next level, the previous one, or the list, where r deals a random one |
| x | In the list, starts the picked level over and shuffles its clips, if you answer y |
| d | In the list, deletes the picked level, if it's a random one and you answer y |
| PgUp, PgDn | Scrolls a level that doesn't fit |
| ? | Explains how viewers think |
| q | Quits |

A new level opens in letter order. Starting it over shuffles the clips, but never into letter order, the cut that you just had or an order that wins. Each clip keeps its letter, and the goals and hints stay the same.

## Where progress is kept
In `$XDG_STATE_HOME/same-clips/save`, or `~/.local/state/same-clips/save` if that variable is unset or doesn't begin with `/`. `--save FILE` uses another file, whose name may be relative, and `--no-save` plays a new game and touches none. A missing file means a new game, and missing folders are made. An empty file beside the save, with `.lock` added to its name, keeps a second game out.

The game refuses to start, with one line and the exit code 1, if the file can't be read or written, isn't a whole save, breaks the game's rules or is in use, or if there's no home folder to put it in. It leaves such a file as it is.

The game saves as you play. If a save fails, play goes on, and the top line says "not saved" until one works. The game tries again at each change, and on quitting. If that last try fails, it says why in one line. Otherwise it prints nothing.

A game saves only where there's no file, or where the file still holds what that game last read or wrote there. If a backup, another game's progress or anything else has taken its place, the game leaves that alone, and the reason is "something else has changed it". Only the contents count, so you can replace the save by a copy, or move it and link it back. A file that's replaced at the very instant of a save may go unnoticed, so quit before you restore a backup.

To get saving going again, choose which progress you want:
- **The running game's.** Move the other file away before you quit. The next change, or `q`, saves the game in its place.
- **The file's.** If it's a save, quit, and start the game again. What you played since the last good save is lost.

## What's proved
The claims take each habit's meaning from src/habits.stet, which restates the rules page and calls none of the game's code. No index or conversion in the game's own code can fail. The proofs don't rule out a panic inside a library, or in the six places where the game checks for a programmer's mistake.

**Viewers,** for any video and any mix of habits:
- A viewer sees, leaves, forgets, finds the change and picks a face just as their habits say.
- Clips that a viewer didn't see, whether before they arrived or after they left, can't change their belief or their reasons.
- Their belief, and their reasons for it, depend only on the clips that they still recall. A forgotten clip can only affect their leaving.
- Nobody believes in a change, or names a face, that they didn't see or have forgotten.
- A comment points to exactly the clips that are its reason: the two shots of the change, the faces that fit the hunch, and whatever drove its writer away. If nothing happened, it points to the shots of the thing that they recall, or if there are none, to all that they recall.

**Levels,** including random ones and those that come from a save:
- A level has four to seven clips, with different letters from A to G, and one to three viewers.
- It has an order of its clips that meets all of its goals.
- Screening a cut wins it if every viewer then believes their goal. Nothing else in play does.
- Every screening adds one to its level's count, short of the largest count that the game can hold. Nothing else in play changes the count or the comments.
- Moving clips never loses or doubles one. Picking a letter picks that clip, and sending it to a place puts it there, with the others in the order that they had.
- Playing one level leaves the others as they were, and leaving a level keeps its cut.
- Within a running game, only a yes to a question takes away a win, a hint or a level, or clears the comments. It starts over or deletes just the level that was picked when the question was asked. That only `y` counts as yes is tested.
- There are always at least twelve levels.
- Starting over leaves the level's title, brief, lettered clips, viewers, goals and the order that its hints spell as they were. Its win, comments, hints and screenings are gone, and the clip in place 1 is picked.

**Saves:**
- One level's progress, once packed for saving, always unpacks to the same cut, picked clip, last screening, hints, count of screenings and win.
- A save that's accepted opens on the list, at the level that it names, with each level's own progress. No clip is held, and nothing is playing.
- Whatever a file holds, each cut has every clip once. A level is won if its last screening wins, and otherwise only if the save counts an earlier screening that could have.
- The game only ever writes a complete save, and at the start it takes the lock first.
- It writes only on the condition that the file is missing, or holds what it read at its start, last wrote, or tried to write in a save that failed. It has no other way to replace or remove a file. That Stet's library keeps to the condition is only tested.

That your progress really gets into the file and comes back, with the same random levels, is only tested. So are the lock after the start, and what the game says when a save fails.

**The screen.** These rules are proved of the text before it's laid out. Where it lands, and the tags, habits and goals that are shown with it, are only tested.
- Each clip has its own letter and caption, in the order of the cut.
- The marks ●, ○ and × show what each viewer saw, forgot and left at, and only appear beside the order that was screened.
- Once a screening has ended, a viewer has a ✓ if it led them to their goal, and a ✗ if it didn't. The game decides to show the winning banner exactly when the cut that's shown has a ✓ from everybody.
- A comment shows the letters of just the clips that are its reason. There's at least one, and its writer saw them all.
- While you recut, the ✓, the ✗ and the comments are still those of the last screening, and their heading names that order.

The compiler also checks that reactions and comments use no clock, chance or outside state, so the same order always gets the same ones.

## What's checked as the game runs
- No level starts out won. That's checked whenever one is made. A random one that fails is dealt again, a save that has one is refused, and one of the twelve would stop the game as it starts.
- Starting over never gives letter order, the cut from just before or an order that wins. The clips are shuffled until an order passes, and it's proved that this check can't be skipped. That shuffling ever finds one, and that the orders vary, are only tested.
- In a random level, no two goals are the same, and at least two name somebody. At most one order in 30 may win it. Levels are dealt until one passes. It's proved that the rules on goals can't be skipped. The count of winning orders, and that dealing ever finds a level, are only tested.
- A random level from a save has to have six or seven different shots of one story, and three different regular viewers. It's proved to meet the rules on goals too. Its winning orders aren't counted again, since being too easy is no reason to refuse a save.

## What's only tested
- **Keeping progress.** Generated games are saved and read back. The real `main` is run on a simulated machine through quits, signals, kills, power cuts, a failing disk, refused files and games that start together, with a check that the file stays whole and that a refused one isn't changed. test/progress.py runs the built game through a closed window and a kill, and times it with 1,000 random levels. A save from before starting over shuffled the clips is loaded too.
- **Changes behind the game's back.** Generated runs mix play with other games, backups, links and removals, and expect a save exactly when the file is missing or as the game left it. Examples cover a file that arrives during a slow save, saves that fail halfway, and two games that save together.
- **What's printed.** test/permissions.py puts folders, files and links that can't be used in the built game's way, and expects its one line, or nothing once saving has recovered. Stet's runtime still adds a line of its own in three rare cases, which NOTES.md has.
- **Words.** That a habit's description matches what it does, and the wording of beliefs and comments, are tested by examples. So is spelling out an order. Nothing compares the rules page's words with src/habits.stet, so change the two together.
- **Layout and keys.** That each key makes the right move, that the proved text lands in the right row, the tags, the hints and the thoughts during playback are tested by pressing generated keys and comparing the screen with a plain model, src/model.tests. The tests also win each of the twelve levels from the keyboard. No test looks at colors.
- **Fitting in 80 by 24.** Every shot, brief and regular viewer is tried, and every shape of comment that a random level can get. That the list of shapes is complete is tested on generated videos.
- **Smaller terminals.** From 30 columns up, a level and the rules page have all the text that they have at 80. From 10 rows up, the picked clip or level, and a new hint, are scrolled into view, and the questions and "not saved" can be read.

## The code
| In src/ | What it has |
|-|-|
| clips, viewers, beliefs, reactions, comments | How a viewer watches, concludes and comments |
| habits, proofs/ | What each habit means, for the claims, and the longer proofs |
| stories, footage, regulars, campaign | The words, the shots, the viewers and the twelve levels |
| level, dealer | Goals and winning, and random levels |
| cut, round, app | The state of the game |
| save, save_file, autosave | What a save holds, its file and lock, and saving during play |
| main, view, menu, rules, desk, timeline, audience, look | The terminal, its pages and their keys |
