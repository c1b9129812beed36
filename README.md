# Same Clips, Different Story
This is a terminal puzzle about reordering video clips so that each viewer believes what you want.

A dog looks guilty, a cake stands whole, a plate lies empty and a child licks a spoon. You put the clips in order and screen them for a small audience. Each viewer has habits, such as blaming the last face that they see, or leaving after two dull shots. Their comments tell you what they think happened, and why. There are twelve levels, and then as many random ones as you like.

## Winning level 1
Build the game and start it, from this folder:

    stet build
    tmp/main

It looks best in a terminal of 80 by 24 or more. A smaller one, down to 30 by 10, wraps and scrolls.

Press Enter to open level 1. Ada picks the last face that she sees, and she has to believe that the dog ate the cake. These are your clips:

    > 1 [A] A dog looks guilty.
      2 [B] A cake stands whole.
      3 [C] A plate lies empty.
      4 [D] A child licks a spoon.

As they stand, she would blame the child. Type `a4` to send clip A to place 4, and press Enter to screen your cut. The video plays for a few seconds, and then Ada writes:

    “The dog ate the cake! First cake [B], then crumbs [C]. It's always the
    last one you see [A].”

You've won. A clip keeps its letter wherever you move it, so her comment shows just which clips convinced her. Press `n` for the next level, or `q` to quit.

| Key | What it does |
|-|-|
| ↑ ↓, or k j | Picks a clip, or moves the one that you hold |
| Space | Grabs or drops a clip |
| a to g, then 1 to 7 | Picks a clip by its letter, and sends it to that place |
| Enter | Screens your cut, and a second Enter skips to the comments |
| h | Gives a hint |
| n, p, l | Goes to the next level, the previous one, or the list, where r deals a random one |
| x | In the list, starts the picked level over and shuffles its clips, if you answer y |
| d | In the list, deletes the picked level, if it's a random one and you answer y |
| PgUp, PgDn | Scrolls a level that doesn't fit |
| ? | Explains how viewers think |
| q | Quits |

## Where progress is kept
The game saves as you play, in `~/.local/state/same-clips/save`. If `XDG_STATE_HOME` is set and begins with `/`, it uses `$XDG_STATE_HOME/same-clips/save` instead. `--save FILE` names another file, and `--no-save` plays a new game and touches no file.

The game refuses to start if the file can't be read or written, isn't a whole save, breaks the game's rules or is in use by another game. It leaves the file as it is, says why in one line and exits with 1. In three rare cases, which NOTES.md lists, Stet's runtime adds a line of its own.

If a save fails, play goes on, and the top line says "not saved" until one works. The game tries again at each change and when you quit, and it tells you why if that last try fails.

If a backup or anything else takes the save's place during play, the game leaves it alone, and gives the reason "something else has changed it". To get saving going again, choose which progress you want:
- To keep the running game's, move the other file away before you quit. The next change, or `q`, saves the game in its place.
- To keep the file's, if it's a save, quit and start the game again. You lose what you played since the last good save.

A file that arrives at the very instant of a save may go unnoticed, so quit before you restore a backup.

## What's proved and what's tested
`stet prove` checks the proofs, which cover every input. `stet test --scripts` runs the tests, which only cover the inputs that they try.

**These things are proved.**
- Viewers watch, leave, forget and pick a face just as their habits say. They believe only what follows from the clips that they saw and still recall, and each comment points to the clips that are its reason. The same order always gets the same reactions.
- Every level can be won, and a screening wins exactly when every viewer believes their goal. Moving clips never loses or doubles one, and every screening is counted, up to the largest count that the game can hold.
- While the game runs, only a yes to its question takes away a win, a hint or a level, and only from the level that was picked.
- The letters, the marks of who saw what, and the ✓ and ✗ tell the truth about the order that was screened. This is proved of the text before it's laid out.
- A level's progress is the same after it's packed for saving and unpacked. Whatever a file holds, a level that's loaded from it can be won, and has each of its clips once.
- The game writes only whole saves. It asks Stet's library to write one only if the file is missing, or holds what this game read at its start, wrote, or tried to write.
- No index or conversion in the game's own code can fail. That doesn't rule out a panic in a library, or in the five places where the game checks for a programmer's mistake.

**These things are checked as the game runs,** and it's proved that the checks can't be skipped. No level starts out won. Starting over never gives letter order, your last cut or an order that wins. A random level's three viewers have different goals, and at least two of those name somebody.

**These things are only tested.**
- Your progress really reaches the file and comes back, with the same random levels. The tests include signals, kills, power cuts, a failing disk and files that change during play.
- Stet's library keeps to the condition on writing, the lock keeps other games out, and the game says the right thing when it can't save.
- Each key makes the right move, and only `y` counts as yes.
- The text lands in the right place, with the right tags, goals, hints and wording. It fits in 80 by 24, and none of a level's is lost in a smaller terminal. No test looks at colors.
- Shuffling and dealing always find an answer, their answers vary, and few orders win a random level.

The proofs take each habit's meaning from src/habits.stet. Nothing compares that file with the words on the rules page, in src/rules.stet, so change the two together.

## Finding your way in the code
NOTES.md has the rules that the game has to keep. The tests are the .tests files in src/, and the scripts in test/ run the built game.

| In src/ | What it has |
|-|-|
| clips, viewers, beliefs, reactions, comments | How a viewer watches, concludes and comments |
| habits, proofs/ | What each habit means, for the claims, and the longer proofs |
| stories, footage, regulars, campaign | The words, the shots, the viewers and the twelve levels |
| level, dealer | Goals and winning, and random levels |
| cut, round, app | The state of the game |
| save, autosave | What a save holds, and when the game saves |
| save_file, save_place, save_lock, own_contents, save_trouble | The save's file, where it is, its lock, whose contents it holds, and why it can't be used |
| main, view, menu, rules, desk, timeline, audience, look | The terminal, its pages and their keys |
| machine.tests, player.tests, samples.tests | Helpers that run the whole game, run just its view, or write a video |
| model.tests, screen_model.tests | Plain models of the viewers and of the screen, for the tests to compare with |
