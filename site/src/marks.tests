test "marks are kept in order, and once each" {
  expect Marks.at([30, 10, 20, 10]).depths == [10, 20, 30]
}

test "a mark can be moved past its neighbors, but not onto one" {
  var marks = Marks.at([10, 20, 30])
  marks.move(10, 25)
  expect marks.depths == [20, 25, 30]
  marks.move(20, 30)
  marks.move(99, 5)
  expect marks.depths == [20, 25, 30]
}

test "only a mark that's close enough is the nearest" {
  marks = Marks.at([10, 14])
  expect marks.nearest(12.5, 3.0) == 14
  expect marks.nearest(17.5, 3.0) is none
  expect Marks().nearest(0.0, 3.0) is none
}

test "a switch changes one mark's doubt, and a second puts it back" {
  before = Marks.at([10, 20, 30], doubts: [30, 10, 99])
  var marks = copy before
  for depth in [10, 20, 99] { marks.switch(depth) }
  expect marks.depths == [10, 20, 30] and marks.doubtful() == [20, 30]
  for depth in [20, 10] { marks.switch(depth) }
  expect marks == before
}

test "doubt goes with its mark, and isn't left behind for another" {
  var marks = Marks.at([10, 20, 30], doubts: [10, 30])
  marks.move(10, 25)
  marks.move(20, 10)
  marks.move(25, 10)
  marks.remove(30)
  marks.add(30)
  expect marks.depths == [10, 25, 30] and marks.doubtful() == [25]
}

test "the next doubt is deeper than the last, even if that has gone, and goes round again" {
  marks = Marks.at([0, 10, 20, 30], doubts: [0, 20])
  lasts: List<Int?> = [none, 0, 5, 20, 25]
  expect lasts.map(last => marks.next_doubt(last)) == [0, 20, 20, 0, 0]
  expect Marks.at([10]).next_doubt(none) is none
}
