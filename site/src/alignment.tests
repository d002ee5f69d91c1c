import random
import ./core { Summer, core_of, drill }
import ./sites { Label }

// Their cold parts are 40..100 and 140..200, and their middles are at 70 and 170.
const upper = Layer { top: 0, bottom: 100 }
const lower = Layer { top: 100, bottom: 200 }

// It leaves out the three missed winters that make those two up to a core.
fn aligned(depths: [Int], doubts: [Int] = []) -> List<Pairing> {
  core = core_of(List.filled_by(6, age => Layer { top: 100 * age, bottom: 100 * age + 100 }))
  align(core, Marks.at(depths, doubts)).filter(pairing => pairing.depth() < 240)
}

fn is_in_cold_part(pairing: Pairing) -> Bool {
  pairing is :matched(mark, winter) | :half_missed(mark, winter) and winter.is_cold_at(mark)
}

test "with no marks, every winter is missed" {
  expect aligned([]) == [:missed(upper), :missed(lower)]
}

test "a mark matches anywhere in the cold part of a year or within 5 mm of it, and nowhere else" {
  expect aligned([40, 199]) == [:matched(40, upper), :matched(199, lower)]
  expect aligned([39, 200]) == [:matched(39, upper), :matched(200, lower)]
  expect aligned([35, 204]) == [:matched(35, upper), :matched(204, lower)]
  expect aligned([34, 205]) == [:extra(34), :missed(upper), :missed(lower), :extra(205)]
}

test "of several marks on one winter, the nearest is matched" {
  expect aligned([45, 68, 90]) == [:extra(45), :matched(68, upper), :extra(90), :missed(lower)]
}

test "a tie goes to the upper mark" {
  expect aligned([60, 80]) == [:matched(60, upper), :extra(80), :missed(lower)]
}

test "it agrees with searching all the marks for each winter" (label: Label, spots: List<u16>) {
  // The marks are crowded into a few years, so that they compete.
  core = drill(label)
  winters = core.layers[..6].list()
  marks = Marks.at(spots.map(spot => Int(spot) % winters[5].bottom))
  var expected = List<Pairing>()
  for winter in winters {
    inside = marks.depths.filter(mark => winter.is_cold_at(mark))
    if inside.min_by(mark => (mark - winter.midwinter()).abs()) is some(mark) {
      expected.push(:matched(mark, winter))
    }
  }

  expect align(core, marks).filter(is_in_cold_part) == expected
}

test "a sure mark matches before a nearer doubtful one, on either side of it" {
  expect aligned([40, 70, 170, 199], doubts: [70, 170])
    == [:matched(40, upper), :half_extra(70), :half_extra(170), :matched(199, lower)]
}

test "of doubtful marks, the nearest matches, and a sure one in summer doesn't stop it" {
  expect aligned([39, 45, 60, 80], doubts: [45, 60, 80])
    == [:extra(39), :half_extra(45), :half_missed(60, upper), :half_extra(80), :missed(lower)]
}

test "it agrees with trying each winter's sure marks, its doubtful ones, and then near misses" (
  label: Label,
  spots: List<(u16, Bool)>,
) {
  // These years are too thick for two of them to share a near miss.
  core = drill(label)
  winters = core.layers[..6].list()
  depths = spots.map(spot => Int(spot.0) % winters[5].bottom)
  doubts = spots.filter(spot => spot.1).map(spot => Int(spot.0) % winters[5].bottom)
  var expected = List<Pairing>()
  for winter in winters {
    inside = depths.filter(mark => winter.is_cold_at(mark))
    tried = if inside.is_empty() {
      depths.filter(mark => narrowly_misses(core, winter, mark))
    } else {
      inside
    }

    nearest_first = tried.sorted().sorted_by(mark => (mark - winter.midwinter()).abs())
    expected.push(
      match (nearest_first.first_where(mark => not doubts.has(mark)), nearest_first.first()) {
        (some(sure), _) => :matched(sure, winter)
        (none, some(doubtful)) => :half_missed(doubtful, winter)
        (none, none) => :missed(winter)
      }
    )
  }

  pairings = align(core, Marks.at(depths, doubts))
  expect pairings.filter(pairing => pairing.winter() is not none)[..6] == expected
}

// The tests' own way of finding a near miss, which is kept apart from `Core.is_near_miss`.
fn narrowly_misses(core: Core, winter: Layer, mark: Int) -> Bool {
  core.layers.any(year => year.summer == :clear and year.top <= mark < year.cold_top())
    and List.filled_by(11, step => mark - 5 + step).any(depth => winter.is_cold_at(depth))
}

test "a winter with a mark in its cold part forgives no other, even a surer one" {
  expect aligned([39, 99, 100], doubts: [99])
    == [:extra(39), :half_missed(99, upper), :extra(100), :missed(lower)]
}

test "of several near misses, a sure one comes first, then the nearest, and then the upper" {
  expect aligned([35, 39], doubts: [39]) == [:matched(35, upper), :half_extra(39), :missed(lower)]
  expect aligned([38, 101]) == [:extra(38), :matched(101, upper), :missed(lower)]
  expect aligned([39, 101]) == [:matched(39, upper), :extra(101), :missed(lower)]
}

// Each year is 15 mm thick. The cold parts are 6 to 14, 21 to 29 and so on, with their middles at
// 10, 25 and so on, and the four middle millimeters of a summer are near the winters on both sides.
const thin_core = core_of(List.filled_by(6, age => Layer { top: 15 * age, bottom: 15 * age + 15 }))

// The mark that each of its five winters gets, or 0 if it's missed.
fn matches(depths: [Int], doubts: [Int] = []) -> List<Int> {
  align(thin_core, Marks.at(depths, doubts))
    .filter(pairing => pairing.winter() is not none)
    .map(pairing => pairing.mark() else 0)
}

test "a mark that's near two winters goes to the nearer, unless that one has a mark" {
  expect matches([17]) == [17, 0, 0, 0, 0] and matches([18]) == [0, 18, 0, 0, 0]
  expect matches([10, 17]) == [10, 17, 0, 0, 0] and matches([18, 25]) == [18, 25, 0, 0, 0]
}

test "aim that's always high or always low is forgiven, though each mark is nearer another winter" {
  for depths in [[1, 16, 31, 46, 61], [19, 34, 49, 64, 77]] { expect matches(depths) == depths }
}

test "a winter gives up a sure mark for a doubtful one only if that saves another winter" {
  expect matches([3, 16], doubts: [3]) == [3, 16, 0, 0, 0]
  expect matches([3, 16, 30], doubts: [3]) == [16, 30, 0, 0, 0]
  expect matches([3, 16, 30], doubts: [30]) == [3, 16, 0, 0, 0]
}

test "two marks in one summer go to its two winters in order" {
  expect matches([17, 18], doubts: [17]) == [17, 18, 0, 0, 0]
}

test "a mark that's midway between two winters goes to the upper, and none reaches past a summer" {
  // The summers are 4 mm thick, and the middles are at 8, 20 and so on.
  core = core_of(List.filled_by(6, age => Layer { top: 12 * age, bottom: 12 * age + 12 }))
  expect align(core, Marks.at([14]))[..2] == [:matched(14, core.layers[0]), :missed(core.layers[1])]
  expect align(core, Marks.at([16, 20]))[..2] == [:missed(core.layers[0]), :extra(16)]
}

// Every way to give each winter at most one mark of its own, whether or not they're in order.
fn all_ways(core: Core, depths: [Int]) -> List<List<Int?>> {
  var ways: List<List<Int?>> = [[]]
  for winter in core.layers[..core.ash_age] {
    is_marked = depths.any(mark => winter.is_cold_at(mark))
    var longer = List<List<Int?>>()
    for way in ways {
      if not is_marked { longer.push(way + [none]) }
      for mark in depths {
        may_match = if is_marked {
          winter.is_cold_at(mark)
        } else {
          narrowly_misses(core, winter, mark)
        }

        if may_match and not way.has(mark) { longer.push(way + [some(mark)]) }
      }
    }

    ways = longer
  }

  ways
}

// The winters that it matches, the sure marks that it uses, and how near they are to their middles.
fn merit_of(way: [Int?], core: Core, doubts: [Int]) -> (Int, Int, Int) {
  var matched = 0, sure = 0, distance = 0
  for age, choice in way {
    mark = choice else continue
    matched += 1
    if not doubts.has(mark) { sure += 1 }
    distance += (mark - core.layers[age].midwinter()).abs()
  }

  (matched, sure, -distance)
}

test "in thin years, no other way to pair the marks is better" (seed: Int) {
  var rng = random.new(seed)
  for _ in 0..20 {
    var layers = List<Layer>()
    for _ in 0..6 {
      top = layers.last()?.bottom else 0
      summer: Summer = if rng.chance(0.8) {
        :clear
      } else if rng.chance(0.5) {
        :melt
      } else {
        :bubbles
      }

      layers.push(Layer { top, bottom: top + rng.between(12, 26), summer })
    }

    // Most of the marks are in summers, so that the winters compete for them.
    core = core_of(layers)
    marks = Marks.at(List.filled_by(rng.between(1, 9), _ => {
      year = layers[rng.below(6)]
      rng.between(year.top, year.cold_top())
    }))

    doubts = marks.depths.filter(_ => rng.chance(0.4))
    pairings = align(core, Marks.at(marks.depths, doubts))
    chosen = pairings.filter(pairing => pairing.winter() is not none).map(pairing => pairing.mark())
    ways = all_ways(core, marks.depths)
    expect ways.has(chosen) and pairings.filter_map(pairing => pairing.mark()) == marks.depths
    expect ways.map(way => merit_of(way, core, doubts)).max() == merit_of(chosen, core, doubts)

    // Nobody is charged twice for a near miss.
    for pairing in pairings {
      :missed(winter) = pairing else continue
      expect pairings.all(
        other => other.winter() is not none or not narrowly_misses(core, winter, other.depth())
      )
    }
  }
}
