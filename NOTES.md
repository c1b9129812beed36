# Notes

## Open questions
- SPEC.md speaks of "reordering", so a video always uses every clip once. Should the player also be able to leave clips out?
- "Leaving after two dull shots" is read as two in all, and not two in a row.
- SPEC.md doesn't ask for saved progress, so the game touches no file, and every level is open from the start.

## Rules that must always hold
1. A viewer's belief comes only from the clips that they saw before leaving. What I put after that changes nothing.
2. Every comment points to at least one clip, and only to clips that its writer saw.
3. Nobody is blamed or thanked by a viewer who never saw them.
4. The same order always gets the same reactions.
5. Every level can be won, and none is won before I've moved a clip.
6. I win exactly when every viewer believes what the level asks.
7. Moving clips about never loses or doubles one.
