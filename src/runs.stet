// Looks ahead from each port to the next where she'd buy fuel, and adds up what the legs between
// them need.
import ./amounts { add }
import ./ordinary
import ./passage { Need, Passage, Stage }

// A run stops short of the leg with the index `end`.
pub data Run { end: Size, need: Need }

// The fuel that she looks ahead to.
pub type Target = any_fuel | as_cheap

pub fn ends_run(start: Stage, later: Stage, target: Target) -> Bool {
  later.on_sale and (target is :any_fuel or not start.on_sale or later.price <= start.price)
}

// The run starts with this leg, has the right litres and passes no port that would end it.
pub spec fn is_from(run: Run, leg: Int, route: Passage, target: Target) -> Bool {
  0 <= leg < run.end <= route.stages.size
    and run.need.burn == route.burned(run.end) - route.burned(leg)
    and run.need.with_reserve == route.litres_for(leg, run.end)
    and every later in leg + 1..run.end {
      not ends_run(route.stages[leg], route.stages[later], target)
    }
    and if ordinary.is_passage(route) {
      run.need.with_reserve <= run.need.burn + ordinary.reserve_litres
        and run.need.burn <= (run.end - leg) * ordinary.leg_burn
    }
}

pub spec fn is_whole(run: Run, leg: Int, route: Passage, target: Target) -> Bool {
  is_from(run, leg, route, target)
    and (run.end == route.stages.size or ends_run(route.stages[leg], route.stages[run.end], target))
}

pub spec fn are_of(runs: [Run], route: Passage, target: Target) -> Bool {
  runs.size == route.stages.size and every leg, run in runs { is_whole(run, leg, route, target) }
}

// The first need's reserve isn't burned, so it goes toward the second.
fn joined(first: Need, second: Need) -> Need {
  Need {
    burn: add(first.burn, second.burn),
    with_reserve: max(first.with_reserve, add(first.burn, second.with_reserve)),
  }
}

// Returns the run that starts with each leg.
pub fn by_leg(route: Passage, target: Target) -> List<Run> {
  claim succeeds or (fails :too_large and not ordinary.is_passage(route))
  claim if succeeds { are_of(result, route, target) }

  stages = route.stages
  var runs = List.filled(stages.size, Run { end: 0, need: Need { burn: 0, with_reserve: 0 } })
  for leg in reverse 0..stages.size {
    invariant every later in leg..stages.size { is_whole(runs[later], later, route, target) }

    var run = Run { end: leg + 1, need: stages[leg].need }

    // Taking in a whole run at a time keeps the work in step with the number of legs.
    while run.end < stages.size and not ends_run(stages[leg], stages[run.end], target) {
      decreases stages.size - run.end
      invariant is_from(run, leg, route, target)

      next = runs[run.end]
      proof passage.litres_split(route, leg, run.end, next.end)
      run = Run { end: next.end, need: joined(run.need, next.need) }
    }

    runs[leg] = run
  }

  runs
}
