import ./core { drill }
import ./sites { Label }

// Their cold parts are 40..100 and 140..200, and their middles are at 70 and 170.
const upper = Layer { top: 0, bottom: 100 }
const lower = Layer { top: 100, bottom: 200 }

fn aligned(depths: [Int]) -> List<Pairing> { align(Marks.at(depths), [upper, lower]) }

test "with no marks, every winter is missed" {
  expect aligned([]) == [:missed(upper), :missed(lower)]
}

test "a mark matches anywhere in the cold part of a year, and nowhere else" {
  expect aligned([40, 199]) == [:matched(40, upper), :matched(199, lower)]
  expect aligned([39, 200]) == [:extra(39), :missed(upper), :missed(lower), :extra(200)]
}

test "of several marks on one winter, the nearest is matched" {
  expect aligned([45, 68, 90]) == [:extra(45), :matched(68, upper), :extra(90), :missed(lower)]
}

test "a tie goes to the upper mark" {
  expect aligned([60, 80]) == [:matched(60, upper), :extra(80), :missed(lower)]
}

test "it agrees with searching all the marks for each winter" (label: Label, spots: List<u16>) {
  // The marks are crowded into a few years, so that they compete.
  winters = drill(label).layers[..6].list()
  marks = Marks.at(spots.map(spot => Int(spot) % winters[5].bottom))
  var expected = List<Pairing>()
  for winter in winters {
    inside = marks.depths.filter(mark => winter.is_cold_at(mark))
    if inside.min_by(mark => (mark - winter.midwinter()).abs()) is some(mark) {
      expected.push(:matched(mark, winter))
    }
  }

  expect align(marks, winters).filter(pairing => pairing is :matched(_, _)) == expected
}
