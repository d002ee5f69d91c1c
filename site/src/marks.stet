// The depths at which someone says that they see a winter.
import ./years { Years, half }

pub spec fn are_rising(depths: [Int]) -> Bool {
  every lower in 0..depths.size {
    every upper in 0..lower { depths[upper] < depths[lower] }
  }
}

// The marks are in order of depth, and no two are at the same one. Those in `doubts` are doubtful,
// and the rest are sure.
pub type Marks { pub readonly depths: List<Int>, doubts: Set<Int> }
  claim are_rising(@depths)
  claim every depth in @doubts { @depths.has(depth) }

pub fn Marks.new() -> Marks { Marks { depths: [], doubts: Set() } }

// A doubt that has no mark is ignored.
pub fn Marks.at(depths: [Int], doubts: [Int] = []) -> Marks {
  claim every depth: Int { result.depths.has(depth) == depths.has(depth) }
  claim every depth: Int {
    result.is_doubtful(depth) == (depths.has(depth) and doubts.has(depth))
  }

  var marks = Marks()
  for depth in depths { marks.add(depth) }
  Marks { depths: marks.depths, doubts: Set.of(doubts.filter(depth => depths.has(depth))) }
}

pub fn Marks.is_doubtful(self, depth: Int) -> Bool { @doubts.has(depth) }

// The depths of the doubtful marks, in order.
pub fn Marks.doubtful(self) -> List<Int> { @depths.filter(depth => @is_doubtful(depth)) }

// The first doubtful mark that's deeper than `last`, or else the top one.
pub fn Marks.next_doubt(self, last: Int?) -> Int? {
  spec deeper = @doubtful().filter(mark => last is some(depth) and mark > depth)
  claim result == if deeper.is_empty() { @doubtful().min() } else { deeper.min() }

  doubtful = @doubtful()
  depth = last else return doubtful.first()
  doubtful.first_where(mark => mark > depth) else doubtful.first()
}

pub fn Marks.weight(self, mark: Int) -> Years {
  if @is_doubtful(mark) { half } else { 1 }
}

pub fn Marks.count(self) -> Years { @depths.sum(mark => @weight(mark)) }

pub fn Marks.margin(self) -> Years { half * @depths.count(mark => @is_doubtful(mark)) }

// A new mark is sure.
pub fn Marks.add(edit self, depth: Int) {
  claim every other: Int { @is_doubtful(other) == (old self).is_doubtful(other) }
  claim every other: Int {
    @depths.has(other) == (other == depth or (old @depths).has(other))
  }

  if @depths.has(depth) { return }
  position = @depths.find_where(other => other > depth) else @depths.size
  @depths.insert(position, depth)
}

pub fn Marks.remove(edit self, depth: Int) {
  claim every other: Int {
    @is_doubtful(other) == (other != depth and (old self).is_doubtful(other))
  }

  claim every other: Int {
    @depths.has(other) == (other != depth and (old @depths).has(other))
  }

  position = @depths.find(depth) else return
  _ = @doubts.swap_remove(depth)
  _ = @depths.remove(position)
}

// Makes a sure mark doubtful, or a doubtful one sure.
pub fn Marks.switch(edit self, depth: Int) {
  claim @depths == old @depths
  claim every other in @depths {
    (@is_doubtful(other) != (old self).is_doubtful(other)) == (other == depth)
  }

  if @is_doubtful(depth) {
    _ = @doubts.swap_remove(depth)
  } else if @depths.has(depth) {
    @doubts.add(depth)
  }
}

// A mark that's moved onto another stays where it was, so that neither is lost.
pub fn Marks.move(edit self, from: Int, to: Int) {
  spec before = old @depths
  claim @depths.size == before.size
  claim if before.has(from) and not before.has(to) {
    every other: Int {
      @depths.has(other) == (other == to or (other != from and before.has(other)))
    }
  } else {
    @depths == before
  }

  // Each mark is as doubtful as it was, wherever it ends.
  claim every mark in before {
    end = if mark == from and not before.has(to) { to } else { mark }
    @is_doubtful(end) == (old self).is_doubtful(mark)
  }

  if @depths.has(to) or not @depths.has(from) { return }
  was_doubtful = @is_doubtful(from)
  @remove(from)
  @add(to)
  if was_doubtful { @switch(to) }
}

pub fn Marks.nearest(self, depth: F64, within: F64) -> Int? {
  nearest = try @depths.min_by(mark => (F64(mark) - depth).abs())
  if (F64(nearest) - depth).abs() <= within { nearest } else { none }
}

pub fn Marks.above(self, limit: Int) -> Marks {
  claim result.depths == @depths.filter(depth => depth < limit)
  claim every depth: Int {
    result.is_doubtful(depth) == (@is_doubtful(depth) and depth < limit)
  }

  depths = @depths.filter(depth => depth < limit)
  Marks { depths, doubts: Set.of(depths.filter(depth => @is_doubtful(depth))) }
}

// There's only one way to put some depths in order.
pub proof fn same_depths_are_equal(first: [Int], second: [Int]) {
  require are_rising(first) and are_rising(second)
  require every depth: Int { first.has(depth) == second.has(depth) }
  claim first == second
}
