# Same Clips, Different Story
A terminal puzzle about reordering video clips so that each viewer believes what you want.

A dog looks guilty, a cake stands whole, a plate lies empty and a child licks a spoon. Ada picks the last face that she sees, and Cho leaves after two dull shots. Put the clips in order, screen them, and read the comments:

    “The child ate the cake! First cake [B], then crumbs [C]. It's always
    the last one you see [D].”

Show the crumbs first, and the child baked it. There are twelve levels, and then as many random ones as you like.

## Playing
    stet build
    tmp/main

It's best in a terminal of 80 by 24 or more, and a smaller one scrolls. To win the first level, press Enter, type `a4` to send the dog to the end, and press Enter again.

| Key | What it does |
|-|-|
| ↑ ↓, or k j | Picks a clip, or moves the one that you hold |
| Space | Grabs or drops a clip |
| a to g, then 1 to 7 | Picks a clip by its letter, and sends it to that place |
| Enter | Screens your cut, and a second Enter skips to the comments |
| h | Gives a hint |
| n, p, l | Goes to the next level, the previous one, or the list, where r deals a random one |
| ? | Explains how viewers think |
| q | Quits. Nothing is saved |

## What's proved
- Once a viewer has left, the rest of the video can't change their belief or their reasons.
- Nobody believes in a change that they didn't see, or names a face that they didn't see.
- Every comment points to a clip, and only to clips that its writer saw.
- Every level, including a random one, has an order of its clips that meets all of its goals.
- Screening a cut wins a level if every viewer then believes their goal, and not otherwise.
- Moving clips never loses or doubles one.

The compiler also checks that reactions and comments use no clock, chance or outside state, so the same order always gets the same ones.

## What's only tested or checked
- That each habit does what it says, including when a viewer leaves, is tested by examples and against a plain model.
- The wording of comments, the keys, the hints and all that's drawn are tested. The tests win each of the twelve levels from the keyboard, and check that none starts out won.
- A random level is checked as it's dealt: it mustn't start out won, and at most one order in 30 may win it. That dealing finds such a level is only tested.

## The code
| In src/ | What it has |
|-|-|
| clips, viewers, beliefs, reactions, comments | How a viewer watches, concludes and comments |
| stories, footage, regulars, campaign | The words, the shots, the viewers and the twelve levels |
| level, dealer | Goals and winning, and random levels |
| cut, round, app | The state of the game |
| main, view, menu, rules, desk, timeline, audience, look | The terminal, its pages and their keys |
