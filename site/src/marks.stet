// The depths at which someone says that they see a winter.

pub spec fn are_rising(depths: [Int]) -> Bool {
  every lower in 0..depths.size {
    every upper in 0..lower { depths[upper] < depths[lower] }
  }
}

// The marks are in order of depth, and no two are at the same one.
pub type Marks { pub readonly depths: List<Int> }
  claim are_rising(@depths)

pub fn Marks.new() -> Marks { Marks { depths: [] } }

pub fn Marks.at(depths: [Int]) -> Marks {
  claim every depth: Int { result.depths.has(depth) == depths.has(depth) }

  var marks = Marks()
  for depth in depths { marks.add(depth) }
  marks
}

pub fn Marks.add(edit self, depth: Int) {
  claim every other: Int {
    @depths.has(other) == (other == depth or (old @depths).has(other))
  }

  if @depths.has(depth) { return }
  position = @depths.find_where(other => other > depth) else @depths.size
  @depths.insert(position, depth)
}

pub fn Marks.remove(edit self, depth: Int) {
  claim every other: Int {
    @depths.has(other) == (other != depth and (old @depths).has(other))
  }

  position = @depths.find(depth) else return
  _ = @depths.remove(position)
}

// A mark that's moved onto another stays where it was, so that neither is lost.
pub fn Marks.move(edit self, from: Int, to: Int) {
  spec before = old @depths
  claim @depths.size == before.size
  claim if before.has(from) and not before.has(to) {
    every other: Int {
      @depths.has(other) == (other == to or (other != from and before.has(other)))
    }
  } else {
    @depths == before
  }

  if @depths.has(to) or not @depths.has(from) { return }
  @remove(from)
  @add(to)
}

pub fn Marks.nearest(self, depth: F64, within: F64) -> Int? {
  nearest = try @depths.min_by(mark => (F64(mark) - depth).abs())
  if (F64(nearest) - depth).abs() <= within { nearest } else { none }
}

pub fn Marks.above(self, limit: Int) -> Marks {
  claim result.depths == @depths.filter(depth => depth < limit)

  Marks { depths: @depths.filter(depth => depth < limit) }
}

// There's only one way to put some depths in order.
pub proof fn same_depths_are_equal(first: [Int], second: [Int]) {
  require are_rising(first) and are_rising(second)
  require every depth: Int { first.has(depth) == second.has(depth) }
  claim first == second
}
