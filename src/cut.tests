import ./clips { spell }
import ./samples { video }

// Returns the order of four clips after these moves, and the place of the cursor.
fn after(moves: [Move]) -> (Text, Int) {
  var cut = Cut.new(video("dog! whole ruined child"))
  for move in moves { cut.apply(move) }
  (spell(cut.clips), cut.cursor)
}

test "the cursor moves alone, and stops at the ends" {
  expect after([:up]) == ("ABCD", 0)
  expect after([:down, :down, :up]) == ("ABCD", 1)
  expect after([:down, :down, :down, :down]) == ("ABCD", 3)
}

test "a held clip moves with the cursor until it's dropped" {
  expect after([:grab_or_drop, :down, :down]) == ("BCAD", 2)
  expect after([:grab_or_drop, :down, :grab_or_drop, :down]) == ("BACD", 2)
  expect after([:down, :grab_or_drop, :up, :up]) == ("BACD", 0)
}

test "a clip is chosen by its letter and sent to a place" {
  expect after([:select('D'), :send_to(1)]) == ("ADBC", 1)
  expect after([:send_to(3)]) == ("BCDA", 3)
  expect after([:select('E'), :send_to(4)]) == ("ABCD", 0)
}

test "choosing a clip drops the one that's held" {
  expect after([:grab_or_drop, :select('C'), :down]) == ("ABCD", 3)
}

test "any moves leave each clip in the video once" (moves: List<Move>) {
  expect after(moves).0.char_list().sorted() == ['A', 'B', 'C', 'D']
}
