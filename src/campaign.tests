// Returns what a level asks for, and how many orders achieve it.
fn summary(level: Level) -> Text {
  wanted = level.goals.map(goal => "{goal.viewer.name}: {level.story.statement(goal.belief)}")
  "{wanted.join(", ")} ({level.odds().winning})"
}

// A change to a habit would change the goals without a sound, and the briefs would no longer fit.
test "the levels ask for what their briefs say" {
  expect levels().map(summary) == [
    "Ada: The dog ate the cake (6)",
    "Ada: The child baked the cake (6)",
    "Ada: The dog ate the cake, Ben: Grandpa ate the cake (10)",
    "Dev: The goat wrecked the rose bed, Eli: Nothing happened (8)",
    "Ada: The toddler flattened the sandcastle, Cho: The gull flattened the sandcastle (6)",
    "Dev: The intern broke the printer, Eli: The boss broke the printer, Ada: The cat broke the printer (3)",
    "Hal: The goat wrecked the rose bed, Ada: The goat planted the rose bed (6)",
    "Gus: The gull flattened the sandcastle, Joy: The toddler flattened the sandcastle, Ada: The lifeguard flattened the sandcastle (10)",
    "Ben: The mime stole the painting, Ivy: The duchess stole the painting, Fay: The porter stole the painting (2)",
    "Kit: The boss fixed the printer, Cho: The boss broke the printer, Eli: The intern broke the printer (6)",
    "Fay: The porter returned the painting, Joy: The duchess returned the painting, Kit: The porter stole the painting (8)",
    "Gus: The dog ate the cake, Max: The child ate the cake, Ivy: Grandpa baked the cake (4)",
  ]
}

test "no level is won before a clip has moved" {
  for level in levels() { expect not level.is_won_by(level.clips) }
}

test "each level keeps to one story" {
  for level in levels() {
    for clip in level.clips {
      expect Shot.all.any(shot => shot.caption == clip.caption and shot.story == level.story)
    }
  }
}
