# Notes

## Open questions
- SPEC.md speaks of "reordering", so a video always uses every clip once. Should the player also be able to leave clips out?
- "Leaving after two dull shots" is read as two in all, and not two in a row.
- SPEC.md doesn't ask for saved progress, so the game touches no file, and every level is open from the start.
- Should a viewer ever point to a clip that they've forgotten? One who was both forgetful and impatient would, as their reason for leaving. No regular viewer is both.
- Below 30 by 10 the game still takes keys, though it may have no room to show what they do. Should it ask for a larger window instead?

## Rules that must always hold
1. A viewer's belief comes only from the clips that they saw before leaving, and still recall. What I put before they arrive or after they leave changes nothing.
2. Every comment points to at least one clip, and only to clips that its writer saw. They're the clips that are really its reason.
3. Nobody is blamed or thanked by a viewer who never saw them.
4. The same order always gets the same reactions.
5. Every level can be won, and none is won before I've moved a clip.
6. I win exactly when every viewer believes what the level asks.
7. Moving clips about never loses or doubles one.
8. Every viewer watches, leaves and picks a face as their stated habits say.
9. The letters, the marks of who saw what, and the ✓ and ✗ tell the truth about the order that was screened.

## Other rules
- The rules page (`?`, in src/rules.stet) says how viewers think, and has to match what they do and src/habits.stet.
- A level has four to seven clips and one to three viewers, so that it fits in 80 by 24. Its clips are lettered from A, and an eighth would be H, the hint key.
- In a smaller terminal, a move scrolls to the picked clip, and a hint scrolls to the hint. A screening doesn't scroll, so the player can watch the clips or the viewers.
- The menu leaves out its opening words below 18 rows, and a narrow one cuts short each level's list of viewers.
- A clip keeps its letter wherever it's moved, and comments point to clips by letter.
- Any order that meets the goals wins, and not just the one that they were taken from. It has to be screened first.
- A level stays won, and keeps its cut, comments and hints, until the player quits.
- Comments stay up while the player recuts, and say which order they were about.
- A viewer who recalls only three clips keeps the last three that they saw before leaving.
- Hints and screenings are counted, but cost nothing. Each hint gives one more clip from the start of the order that the goals were taken from.
- In a random level, no two viewers have the same goal, and at least two of the goals name somebody. Random levels differ from run to run.
