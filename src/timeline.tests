import ./footage { Shot }
import ./regulars { Regular }

// What's left of 80 columns after the margins, the tags and three viewers' marks.
const caption_width = 78 - tag_width - 3 * viewer_width

test "every shot's caption and tags fit, beside the marks of three viewers" {
  clip = footage.as_clips([each(Shot.all)])[0]
  expect tui.row_width(label('>', 0, clip)) + tui.display_width(clip.caption) <= caption_width
  expect tui.display_width(" {tags(clip)}") <= tag_width
}

test "every regular's name fits above their marks, with a space before it" {
  expect tui.display_width(each(Regular.all).called) < viewer_width
}
