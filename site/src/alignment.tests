import ./core { drill }
import ./sites { Label }

// Their cold parts are 40..100 and 140..200, and their middles are at 70 and 170.
const upper = Layer { top: 0, bottom: 100 }
const lower = Layer { top: 100, bottom: 200 }

fn aligned(depths: [Int], doubts: [Int] = []) -> List<Pairing> {
  align(Marks.at(depths, doubts), [upper, lower])
}

test "with no marks, every winter is missed" {
  expect aligned([]) == [:missed(upper), :missed(lower)]
}

test "a mark matches anywhere in the cold part of a year, and nowhere else" {
  expect aligned([40, 199]) == [:matched(40, upper), :matched(199, lower)]
  expect aligned([39, 200]) == [:extra(39), :missed(upper), :missed(lower), :extra(200)]
}

test "of several marks on one winter, the nearest is matched" {
  expect aligned([45, 68, 90]) == [:extra(45), :matched(68, upper), :extra(90), :missed(lower)]
}

test "a tie goes to the upper mark" {
  expect aligned([60, 80]) == [:matched(60, upper), :extra(80), :missed(lower)]
}

test "it agrees with searching all the marks for each winter" (label: Label, spots: List<u16>) {
  // The marks are crowded into a few years, so that they compete.
  winters = drill(label).layers[..6].list()
  marks = Marks.at(spots.map(spot => Int(spot) % winters[5].bottom))
  var expected = List<Pairing>()
  for winter in winters {
    inside = marks.depths.filter(mark => winter.is_cold_at(mark))
    if inside.min_by(mark => (mark - winter.midwinter()).abs()) is some(mark) {
      expected.push(:matched(mark, winter))
    }
  }

  expect align(marks, winters).filter(pairing => pairing is :matched(_, _)) == expected
}

test "a sure mark matches before a nearer doubtful one, on either side of it" {
  expect aligned([40, 70, 170, 199], doubts: [70, 170])
    == [:matched(40, upper), :half_extra(70), :half_extra(170), :matched(199, lower)]
}

test "of doubtful marks, the nearest matches, and a sure one in summer doesn't stop it" {
  expect aligned([39, 45, 60, 80], doubts: [45, 60, 80])
    == [:extra(39), :half_extra(45), :half_missed(60, upper), :half_extra(80), :missed(lower)]
}

test "it agrees with trying each winter's sure marks, and then its doubtful ones" (
  label: Label,
  spots: List<(u16, Bool)>,
) {
  winters = drill(label).layers[..6].list()
  depths = spots.map(spot => Int(spot.0) % winters[5].bottom)
  doubts = spots.filter(spot => spot.1).map(spot => Int(spot.0) % winters[5].bottom)
  var expected = List<Pairing>()
  for winter in winters {
    inside = depths.filter(mark => winter.is_cold_at(mark)).sorted()
    nearest_first = inside.sorted_by(mark => (mark - winter.midwinter()).abs())
    expected.push(
      match (nearest_first.first_where(mark => not doubts.has(mark)), nearest_first.first()) {
        (some(sure), _) => :matched(sure, winter)
        (none, some(doubtful)) => :half_missed(doubtful, winter)
        (none, none) => :missed(winter)
      }
    )
  }

  pairings = align(Marks.at(depths, doubts), winters)
  expect pairings.filter(pairing => pairing.winter() is not none) == expected
}
