// A Session runs the view with no terminal.

// Returns the text on the screen after these keys are typed.
fn screen_after(keys: Str) -> Text {
  var app = App.new(), session = ui.Session.new((80, 24))
  session.send_keys(keys)
  frame = session.render((edit provider) => with ui.View = edit provider { show(edit app) })
  frame.text()
}

test "the clips are listed in order" {
  expect screen_after("").contains("1 [A] A dog looks guilty.")
  expect screen_after("").contains("4 [D] A child licks a spoon.")
}

test "arrows, j and k, or a letter and a digit move a clip" {
  expect screen_after(each(" \x1b[B\x1b[B\x1b[B\x1b[A", " jjjk", "a3", "A3")).contains("3 [A]")
}
