import ./campaign
import ./clips { every_order }
import ./regulars { Regular }

// What's left of 80 columns after the margins, the scroll bar and the name.
const text_width = 71

test "every regular's habits fit on a line" {
  expect tui.display_width(each(Regular.all).viewer().habits()) <= text_width
}

test "every comment that a level can get fits on two lines" {
  for level in campaign.levels() {
    for order in every_order(level.clips) {
      for goal in level.goals {
        runs = quote(comments.write(level.story, reactions.react(goal.viewer, order)), look.plain)
        expect tui.wrap(runs, text_width).size <= 2
      }
    }
  }
}
