// The search for the best way to share out the near misses, with the proof that it finds it.
import ./choices { choices, is_choice }
import ./core { Core }
import ./marks { Marks }
import ./pairing { Pairing }

// Settles which mark each winter gets, if any. A mark in a thin summer can be a near miss of two
// winters, so what's best for one winter may cost the next its only mark.
pub fn match_winters(core: Core, marks: Marks) -> List<Pairing> {
  claim is_plan(result, core.ash_age, core, marks)
  claim every rival: List<Pairing> {
    if is_plan(rival, core.ash_age, core, marks) { specified_cost(result) <= specified_cost(rival) }
  }

  // For each choice that the last winter had, this is the best way to pair the winters so far.
  var plans: List<List<Pairing>> = [[]]
  for age, winter in core.layers[..core.ash_age] {
    invariant every plan in plans { is_plan(plan, age, core, marks) }

    // The winter above can always keep to its own year, so each choice has a plan to follow.
    invariant any plan in plans { ends_above(plan, core.layers[age].top) }
    invariant every rival: List<Pairing> {
      if is_plan(rival, age, core, marks) { is_equaled(rival, plans) }
    }

    options = choices(core, marks, winter)
    prove every choice in options { winter.top <= choice.depth() }
    prove any choice in options { choice.depth() < winter.bottom }
    longer = extended(plans, options)
    prove every rival: List<Pairing> {
      if is_plan(rival, age + 1, core, marks) { is_equaled(rival, longer) }
    } by {
      prove is_plan(rival[..age], age, core, marks)
      prove is_equaled(rival[..age], plans)
      prove options.has(rival[age]) and ends_above(rival[..age], rival[age].depth())
      no_rival_gains(rival, plans, longer)
    }

    plans = longer
  }

  best_plan(plans)
}

// A plan pairs each of the top winters in a way that the rules allow, and goes down the core.
pub spec fn is_plan(plan: [Pairing], winters: Int, core: Core, marks: Marks) -> Bool {
  plan.size == winters <= core.ash_age
    and (every age, pairing in plan { is_choice(pairing, core.layers[age], core, marks) })
    and every age in 1..plan.size { plan[age - 1].depth() < plan[age].depth() }
}

// Adds each choice to the best of the plans that end above it.
fn extended(plans: [List<Pairing>], options: [Pairing]) -> List<List<Pairing>> {
  proved require every choice in options {
    any plan in plans { ends_above(plan, choice.depth()) }
  }

  claim result.size == options.size
  claim every at, choice in options {
    any plan in plans {
      ends_above(plan, choice.depth()) and result[at] == plan + [choice]
    }
  }

  claim every choice in options { has_best_ending(result, plans, choice) }

  options.map(
    choice => best_plan(plans.filter(plan => ends_above(plan, choice.depth()))) + [choice]
  )
}

spec fn has_best_ending(longer: [List<Pairing>], plans: [List<Pairing>], choice: Pairing) -> Bool {
  any best in plans {
    longer.has(best + [choice]) and every plan in plans {
      if ends_above(plan, choice.depth()) { specified_cost(best) <= specified_cost(plan) }
    }
  }
}

// One of the plans ends as the rival does, and costs no more.
spec fn is_equaled(rival: [Pairing], plans: [List<Pairing>]) -> Bool {
  any plan in plans {
    plan.last() == rival.last() and specified_cost(plan) <= specified_cost(rival)
  }
}

// A choice adds the same cost to any plan, so a rival that was behind stays behind.
proof fn no_rival_gains(rival: [Pairing], plans: [List<Pairing>], longer: [List<Pairing>]) {
  require not rival.is_empty()

  spec start = rival[..rival.size - 1]
  spec choice = rival[rival.size - 1]

  require is_equaled(start, plans) and ends_above(start, choice.depth())
  require has_best_ending(longer, plans, choice)

  claim is_equaled(rival, longer)

  prove every plan in plans {
    if specified_cost(plan) <= specified_cost(start) {
      specified_cost(plan + [choice]) <= specified_cost(rival)
    }
  }
}

fn ends_above(plan: [Pairing], depth: Int) -> Bool {
  plan.is_empty() or plan[plan.size - 1].depth() < depth
}

fn best_plan(plans: [List<Pairing>]) -> List<Pairing> {
  proved require not plans.is_empty()

  claim plans.has(result) and every plan in plans { specified_cost(result) <= specified_cost(plan) }

  plans.min_by(plan => cost(plan)) else panic("there's a plan")
}

// The fewest missed winters come first, then the fewest doubtful marks, and then the nearest marks.
pub spec fn specified_cost(plan: [Pairing]) -> (Int, Int, Int) {
  (
    plan.count(pairing => pairing is :missed(_)),
    plan.count(pairing => pairing is :half_missed(_, _)),
    plan.sum(pairing => match pairing {
      :matched(mark, winter) | :half_missed(mark, winter) => (mark - winter.midwinter()).abs()
      else => 0
    }),
  )
}

// This is kept apart from `specified_cost`, so that one mistake can't change both.
fn cost(plan: [Pairing]) -> (Int, Int, Int) {
  claim result == specified_cost(plan)

  (
    plan.count(pairing => pairing is :missed(_)),
    plan.count(pairing => pairing is :half_missed(_, _)),
    plan.sum(distance_from_middle),
  )
}

fn distance_from_middle(pairing: Pairing) -> Int {
  if pairing.winter() is some(winter) { (pairing.depth() - winter.midwinter()).abs() } else { 0 }
}
