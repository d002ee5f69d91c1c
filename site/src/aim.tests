import random
import ./core { drill, sample_core }
import ./sites { Label }

// The shallowest and the deepest spots that count as on a lone mark in the sample core.
fn span_of(mark: Int, reach: F64) -> (Int?, Int?) {
  (core, marks) = (sample_core(), Marks.at([mark]))
  spots = List
    .filled_by(core.length(), depth => depth)
    .filter(depth => mark_at(core, marks, F64(depth), reach) == mark)
  (spots.first(), spots.last())
}

test "the bands are the winters, the melts and the trains of bubbles" {
  expect sample_core().bands() == [70, 120, 170, 220, 270, 370, 428, 510, 610]
}

test "where bands are far apart, a mark has the whole reach, even between two of them" {
  expect span_of(510, 20.0) == (490, 530)
  expect span_of(320, 20.0) == (300, 340)
}

test "a mark reaches half of the way to the next band, whether either is true or false" {
  expect span_of(370, 500.0) == (341, 399)
  expect span_of(70, 500.0) == (45, 95)
  expect span_of(120, 500.0) == (95, 145)
  expect span_of(220, 500.0) == (195, 245)
}

test "of two marks on one band, the nearer is taken" {
  marks = Marks.at([370, 371])
  expect mark_at(sample_core(), marks, 370.4, 20.0) == 370
  expect mark_at(sample_core(), marks, 370.6, 20.0) == 371
}

test "a winter can be marked when every other band has been" (label: Label, reach: u8) {
  core = drill(label)
  var marks = Marks.at(core.bands())
  for layer in core.layers {
    marks.remove(layer.midwinter())
    expect mark_at(core, marks, F64(layer.midwinter()), F64(reach)) is none
    marks.add(layer.midwinter())
  }
}

test "marks can be made from the surface to the last millimeter above the ash" {
  made = [-0.6, -0.4, 559.4, 559.6].map(spot => toggled(sample_core(), Marks(), spot, 5.0).depths)
  expect made == [[], [0], [559], []]
}

test "a spot offers a mark before anything else, and is too old from the ash to the core's end" {
  spots = [-0.6, 300.0, 561.0, 565.0, 639.4, 639.6]
  expect spots.map(spot => target_at(sample_core(), Marks.at([559]), spot, 5.0))
    == [:nothing, :free_ice(300), :mark(559), :older_than_the_ash, :older_than_the_ash, :nothing]
}

test "a reach that's too short for the mark under it changes nothing, with doubt or without" {
  marks = Marks.at([70])
  expect toggled(sample_core(), marks, 70.4, 0.1) == marks
  expect doubted(sample_core(), marks, 70.4, 0.1) == marks
}

test "real taps meet the conditions of the proof of a perfect count" (label: Label, seed: u8) {
  core = drill(label)
  var rng = random.new(seed)
  var taps = List<Tap>()
  for layer in core.layers[..core.ash_age] {
    spot = F64(layer.midwinter()) + 0.8 * rng.float() - 0.4
    taps.push(Tap { spot, reach: 300.0 * rng.float() })
  }

  rng.shuffle(edit taps)
  expect tapping_each_winter_is_perfect(core, taps)
}

test "doubt makes a doubtful mark where a tap would make one, and switches one that it would remove" {
  marks = Marks.at([70, 170], doubts: [170])
  after = [72.0, 168.0, 120.0, 560.0].map(spot => doubted(sample_core(), marks, spot, 5.0))
  expect after.map(it => it.depths) == [[70, 170], [70, 170], [70, 120, 170], [70, 170]]
  expect after.map(it => it.doubtful()) == [[70, 170], [], [120, 170], [170]]
}
