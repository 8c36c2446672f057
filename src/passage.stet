// What the fuel is planned from, and what any plan for it has to do. All volumes are in whole
// litres.

part proofs/passage

import ./amounts { Count, Price }
import ./delivery { Name, Yacht }
import ./refusal { Refusal }

// What a leg should burn, and what it has to set out with, which includes the reserve.
pub data Need { burn: Count, with_reserve: Count } where burn <= with_reserve

// A leg, and the fuel at the port where it starts.
pub data Stage { need: Need, on_sale: Bool, price: Price }

pub data Passage { yacht: Yacht, from: Name, stages: List<Stage>, can_price: Price }

// Any way of fuelling a passage: the litres that each leg starts with, and the cans that are
// bought.
pub spec data Plan { aboard: List<Int>, cans: Int }

pub spec fn room(yacht: Yacht, cans: Int) -> Int { yacht.tank_litres + cans * yacht.can_litres }
pub spec fn capacity(yacht: Yacht) -> Int { room(yacht, yacht.max_cans) }

// What's aboard before any fuel is bought for this leg.
pub spec fn Passage.carried(self, aboard: [Int], leg: Int) -> Int {
  if 0 < leg <= min(@stages.size, aboard.size) {
    aboard[leg - 1] - @stages[leg - 1].need.burn
  } else {
    @yacht.litres_aboard
  }
}

pub spec fn Passage.bought(self, aboard: [Int], leg: Int) -> Int {
  if 0 <= leg < aboard.size { aboard[leg] - @carried(aboard, leg) } else { 0 }
}

// The litres that the legs before `end` burn.
pub spec fn Passage.burned(self, end: Int) -> Int {
  if 0 < end <= @stages.size { @burned(end - 1) + @stages[end - 1].need.burn } else { 0 }
}

// The owner's litres, and all that are bought for the legs before `end`.
pub spec fn Passage.supplied(self, aboard: [Int], end: Int) -> Int {
  claim if 0 <= end <= min(@stages.size, aboard.size) {
    result == @burned(end) + @carried(aboard, end)
  }

  if end > 0 { @supplied(aboard, end - 1) + @bought(aboard, end - 1) } else { @yacht.litres_aboard }
}

// No fuel is bought where none is sold, and every leg starts with its burn and reserve, within the
// tanks and permitted cans.
pub spec fn Passage.allows(self, plan: Plan) -> Bool {
  plan.aboard.size == @stages.size
    and 0 <= plan.cans <= @yacht.max_cans
    and every leg, stage in @stages {
      stage.need.with_reserve <= plan.aboard[leg] <= room(@yacht, plan.cans)
        and @bought(plan.aboard, leg) >= 0
        and (stage.on_sale or @bought(plan.aboard, leg) == 0)
    }
}

pub spec fn Passage.has_plan(self) -> Bool {
  opaque
  any plan: Plan { @allows(plan) }
}

// No plan gets there on fewer litres.
pub spec fn Passage.is_thrifty(self, plan: Plan) -> Bool {
  opaque
  every other: Plan {
    if @allows(other) {
      @supplied(plan.aboard, @stages.size) <= @supplied(other.aboard, @stages.size)
    }
  }
}

pub spec fn Passage.needs_cans(self, cans: Int) -> Bool {
  opaque
  every plan: Plan {
    if @allows(plan) { cans <= plan.cans }
  }
}

// The cents that are spent on fuel for the legs before `end`.
pub spec fn Passage.spent(self, aboard: [Int], end: Int) -> Int {
  if not (0 < end <= @stages.size) { return 0 }
  @spent(aboard, end - 1) + @bought(aboard, end - 1) * @stages[end - 1].price.units
}

pub spec fn Passage.cost(self, plan: Plan) -> Int {
  @spent(plan.aboard, @stages.size) + plan.cans * @can_price.units
}

// The plan costs less, or else has fewer cans, or else has never bought more by any port. So at the
// first port where the two differ, it buys less.
pub spec fn Passage.is_as_good(self, plan: Plan, other: Plan) -> Bool {
  if @cost(plan) != @cost(other) { return @cost(plan) < @cost(other) }
  if plan.cans != other.cans { return plan.cans < other.cans }
  every end in 0..=@stages.size { @supplied(plan.aboard, end) <= @supplied(other.aboard, end) }
}

pub spec fn Passage.is_cheapest(self, plan: Plan) -> Bool {
  opaque
  every other: Plan {
    if @allows(other) { @is_as_good(plan, other) }
  }
}

// The least that she can set out with, if each leg in `first..end` is to start with its burn and
// reserve and nothing is bought on the way.
pub spec fn Passage.litres_for(self, first: Int, end: Int) -> Int {
  decreases end - first
  claim result >= 0

  if not (0 <= first < end <= @stages.size) { return 0 }
  need = @stages[first].need
  max(need.with_reserve, need.burn + @litres_for(first + 1, end))
}

// The legs in `first..end` go just as far as the next port with fuel, or the end.
pub spec fn Passage.is_run(self, first: Int, end: Int) -> Bool {
  0 <= first < end <= @stages.size
    and (end == @stages.size or @stages[end].on_sale)
    and every leg in first + 1..end { not @stages[leg].on_sale }
}

// The least that any plan starts this leg with.
pub spec fn Passage.least(self, leg: Int) -> Int {
  decreases @stages.size - leg

  Stage { need, .. } = @stages.get(leg) else return 0
  is_fuel_next = leg + 1 == @stages.size or @stages[leg + 1].on_sale
  if is_fuel_next { need.with_reserve } else { max(need.with_reserve, need.burn + @least(leg + 1)) }
}

// With these cans, every leg can start with its least.
pub spec fn Passage.is_in_range(self, cans: Int) -> Bool {
  0 <= cans <= @yacht.max_cans
    and (@stages.is_empty() or @stages[0].on_sale or @least(0) <= @yacht.litres_aboard)
    and every leg in 0..@stages.size { @least(leg) <= room(@yacht, cans) }
}

// The refusal is one for want of fuel, and what it says is so.
pub spec fn Passage.is_short(self, refusal: Refusal) -> Bool {
  match refusal {
    :too_much_fuel(leg, needed, held) => leg < @stages.size
      and needed == @stages[leg].need.with_reserve
      and held == capacity(@yacht)
      and needed > held
    :too_far_between_fuel(first, last, needed, held) => first < last
      and @is_run(first, last + 1)
      and @stages[first].on_sale
      and needed == @litres_for(first, last + 1)
      and held == capacity(@yacht)
      and needed > held
    :no_fuel_at_start(port, needed, aboard) => port == @from
      and aboard == @yacht.litres_aboard
      and needed > aboard
      and any end in 1..=@stages.size {
        @is_run(0, end) and not @stages[0].on_sale and needed == @litres_for(0, end)
      }
    else => false
  }
}
