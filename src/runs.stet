// Looks ahead from each port to the next where she'd buy fuel, and adds up what the legs between
// them need.
import ./amounts { add }
import ./passage { Need, Passage, Stage }

// A run stops short of the leg with the index `end`.
pub data Run { end: Size, need: Need }

// The fuel that she looks ahead to.
pub type Target = any_fuel | as_cheap

pub fn ends_run(start: Stage, later: Stage, target: Target) -> Bool {
  later.on_sale and (target is :any_fuel or not start.on_sale or later.price <= start.price)
}

// The first need's reserve isn't burned, so it goes toward the second.
fn joined(first: Need, second: Need) -> Need {
  Need {
    burn: add(first.burn, second.burn),
    with_reserve: max(first.with_reserve, add(first.burn, second.with_reserve)),
  }
}

// Returns the run that starts with each leg.
pub fn by_leg(route: Passage, target: Target) -> List<Run> {
  stages = route.stages
  var runs = List.filled_by(stages.size, leg => Run { end: leg + 1, need: stages[leg].need })
  for leg in reverse 0..stages.size {
    var run = runs[leg]

    // Taking in a whole run at a time keeps the work in step with the number of legs.
    while run.end < stages.size and not ends_run(stages[leg], stages[run.end], target) {
      next = runs[run.end]
      run = Run { end: next.end, need: joined(run.need, next.need) }
    }

    runs[leg] = run
  }

  runs
}
