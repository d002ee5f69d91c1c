import ./core { drill, sample_core }
import ./sites { Label, Site }

fn mean_at(ice: Ice, depth: F64) -> F64 {
  [-0.3, -0.1, 0.1, 0.3].sum(across => ice.cloudiness(depth, across)) / 4.0
}

test "every winter is cloudier than the ice on both sides of it" {
  expect_winters_stand_out(Label { site: each(Site.all), number: each(1..=8) })
}

test "a faint winter stands out even where a dark streak runs through it" {
  expect_winters_stand_out(Label { site: :windscour, number: 6926 })
  expect_winters_stand_out(Label { site: :farthest, number: 9201 })
}

fn expect_winters_stand_out(label: Label) {
  ice = Ice(drill(label))
  for layer in ice.core.layers {
    middle = mean_at(ice, F64(layer.midwinter()))
    expect middle > mean_at(ice, F64(layer.cold_top()) + 0.5) + 0.08
    expect middle > mean_at(ice, F64(layer.bottom)) + 0.08
  }
}

test "a mark on any part of a bent band matches its winter" {
  ice = Ice(drill(Label { site: each(Site.all), number: each(1..=8) }))
  for layer in ice.core.layers {
    middle = F64(layer.midwinter())
    for across in [-1.0, -0.5, 0.5, 1.0] {
      expect layer.is_cold_at((middle + ice.bend(middle, across)).round().to_int_clamped())
    }
  }
}

test "a melt and a train of bubbles fool the light meter" {
  readings = Ice(sample_core()).readings()
  (clear, melted, bubbly) = (readings[20], readings[118], readings[220])
  expect melted > clear + 0.15 and bubbly > clear + 0.15
}

test "a melt fades out before one side of the core" {
  ice = Ice(sample_core())
  sides = [-0.9, 0.9].map(across => ice.cloudiness(120.0 + ice.bend(120.0, across), across))
  expect min(sides[0], sides[1]) < 0.22 and max(sides[0], sides[1]) > 0.35
}

test "a link shows ice as cloudy as it always was, at each site" {
  (site, total) = each(
    (Site.halcyon, "533.3295"),
    (Site.thaw, "885.8043"),
    (Site.windscour, "1100.1121"),
    (Site.farthest, "1665.8177"),
  )
  expect Ice(drill(Label { site, number: 2027 })).readings().sum().to_fixed(4) == total
}
