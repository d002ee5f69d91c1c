import crc
import random
import ./core { Core, drill, sample_core }
import ./dating { date_ash }
import ./marks { Marks }
import ./sites { Label, Site }

expect meters(1284.0) == "1.28 m"
expect [Years(2), 0, -3, 0.5, -0.5, -2.5].map(signed) == ["+2", "0", "−3", "+½", "−½", "−2½"]

expect [Years(0), 23.5, 2025.5, 2026.5, 2028].map(counted_year)
  == ["2026", "2002½", "½", "-½", "-2"]

expect [Years(1), -1.5].map(describe_error) == ["1 year too old", "1½ years too young"]

fn verdict_on(depths: [Int]) -> Text { verdict(date_ash(sample_core(), Marks.at(depths))) }

test "a lucky count isn't called a perfect one" {
  expect verdict_on([70, 170, 270, 370, 428, 510])
    == "You said 2020. You found all 6 winters and nothing fooled you: a perfect count."
  expect verdict_on([70, 170, 220, 370, 428, 510])
    == "You said 2020, but only because your slips canceled out. You found 5 of the 6 winters."
}

test "missed winters make the ash too young" {
  expect verdict_on([70, 170])
    == "You said 2024, which makes it 4 years too young. You found 2 of the 6 winters."
}

// These answers date from before a mark could be doubtful or forgiven, so the marks that could now
// be forgiven are left out. If this fails, mend the code.
test "counts with only sure marks get the figures, slips and verdicts that they always did" {
  var checksum: u32 = 0
  for number in 1..=400 {
    var rng = random.new(number)
    core = drill(Label { site: Site.all[number % Site.all.size], number })
    winters = core.layers.map(layer => layer.midwinter()).filter(_ => rng.below(number + 5) > 2)
    strays = List.filled_by(number % 5 * (number % 7), _ => rng.below(core.length()))
    kept = strays.filter(mark => not could_be_forgiven(core, mark, winters + strays))
    dating = date_ash(core, Marks.at(winters + kept))
    var told = verdict(dating)
    for total in [dating.extra(), dating.missed(), dating.error()] { told.add(signed(total)) }
    for slip in dating.slips {
      told.add("{slip.depth} {slip.year} {slip.cause.description} {signed(slip.error)}")
    }

    checksum = crc.crc32(checksum, told)
  }

  expect checksum.hex(8) == "101c0874"
}

// Some of a core's winters, some marks within 8 mm of a winter's edge, and some anywhere.
fn rough_count(number: Int) -> (Core, List<Int>, List<Int>) {
  var rng = random.new(number)
  core = drill(Label { site: Site.all[number % Site.all.size], number })
  var depths = List.filled_by(number % 7, _ => rng.below(core.length()))
  for layer in core.layers {
    if rng.chance(0.7) { depths.push(layer.midwinter()) }
    for edge in [layer.cold_top(), layer.bottom] {
      if rng.chance(0.3) { depths.push(edge + rng.between(-8, 8)) }
    }
  }

  doubts = depths.filter(_ => rng.below(4) < number % 3)
  (core, depths, doubts)
}

fn could_be_forgiven(core: Core, mark: Int, depths: [Int]) -> Bool {
  year = core.layers[core.age_at(mark)]
  year.summer == :clear
    and not year.is_cold_at(mark)
    and core.layers[..core.ash_age].any(
      winter => winter.cold_top() - 5 <= mark <= winter.bottom - 1 + 5
        and not depths.any(other => winter.is_cold_at(other))
    )
}

// The next two checksums were taken before a mark could be forgiven. If one fails, mend the code.
test "any marks get the count, the margin and the error that they did before forgiveness" {
  var checksum: u32 = 0
  for number in 1..=400 {
    (core, depths, doubts) = rough_count(number)
    dating = date_ash(core, Marks.at(depths, doubts))
    checksum = crc.crc32(checksum, "{dating.counted_age} {dating.margin} {dating.error()}")
  }

  expect checksum.hex(8) == "07da4411"
}

test "counts with nothing to forgive get the matches, slips and verdicts that they did before" {
  var checksum: u32 = 0
  for number in 1..=400 {
    (core, depths, doubts) = rough_count(number)
    kept = depths.filter(mark => not could_be_forgiven(core, mark, depths))
    dating = date_ash(core, Marks.at(kept, doubts))
    var told = verdict(dating)
    for pairing in dating.pairings {
      told.add(" {pairing.depth()} {pairing.winter()?.top else -1}")
    }

    for slip in dating.slips {
      told.add(" {slip.depth} {slip.year} {slip.cause.description} {slip.error} {slip.margin}")
    }

    checksum = crc.crc32(checksum, told)
  }

  expect checksum.hex(8) == "260d457d"
}

fn standing_of(sure: [Int], doubts: [Int]) -> Text {
  describe_standing(date_ash(sample_core(), Marks.at(sure + doubts, doubts)))
}

test "an error as big as the margin is within it, either way, and the next isn't" {
  expect standing_of([70, 170, 270, 370, 428], doubts: [120]) == "Within the margin by luck"
  expect standing_of([70, 120, 170, 270, 370, 428], doubts: [510]) == "Within the margin by luck"
  expect standing_of([70, 170, 270, 370], doubts: [120])
    == "Outside the margin, and 1½ years too young"
  expect standing_of([70, 120, 170, 270, 370, 428, 510], doubts: [220])
    == "Outside the margin, and 1½ years too old"
}
