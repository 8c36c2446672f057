import ./amounts { Money }
import ./delivery { Yacht }
import ./passage { Need, Stage, sailing, sloop }

// Neither leg has a reserve.
const two_legs: List<(Count, Count)> = [(80, 80), (50, 50)]

fn purchases(route: Passage) -> List<Int> { plan(route).map(stop => stop.bought) }

test "a can is bought only if it saves more than it costs" {
  route = sailing(two_legs, sloop, prices: [20, 30])
  expect purchases(Passage { ..route, can_price: 200 }) == [100, 30]
  expect purchases(Passage { ..route, can_price: 199.99 }) == [120, 10]
  expect purchases(Passage { ..route, can_price: 100 }) == [120, 10]
  expect purchases(Passage { ..route, can_price: 99.99 }) == [130, 0]
}

test "a can may pay for itself over several fillings" {
  route = sailing([(100, 100), (20, 20), (100, 100), (20, 20)], sloop, prices: [20, 30, 20, 30])
  expect purchases(Passage { ..route, can_price: 399.99 }) == [120, 0, 120, 0]
  expect purchases(Passage { ..route, can_price: 400 }) == [100, 20, 100, 20]
}

test "free fuel and free cans aren't taken before they're needed" {
  expect purchases(sailing(two_legs, sloop, prices: [0, 0], can_price: 0)) == [80, 50]
  expect purchases(sailing(two_legs, sloop, prices: [0, 1], can_price: 0)) == [130, 0]
}

test "tanks and cans of any size or number don't overflow" {
  most = Int.max_value()
  yacht = Yacht { ..sloop, tank_litres: each(0, most), max_cans: most, can_litres: each(1, most) }
  expect purchases(sailing(two_legs, yacht, prices: [20, 30], can_price: 1)) == [130, 0]
}

test "a price that's too large to pay is passed by" {
  dearest = Money.units(Int.max_value())
  expect purchases(sailing(two_legs, sloop, prices: [20, dearest], can_price: 300)) == [130, 0]
  expect purchases(sailing(two_legs, sloop, prices: [20, 30], can_price: dearest)) == [100, 30]
}

// These figures are small enough to try every plan, and for ties to be common.
type Tiny = Int where 0 <= it <= 3
type Hops = List<Hop> where 1 <= it.size <= 5

data Hop { burn: Tiny, reserve: Tiny, price: Tiny, pumps: Tiny }
data Sample { hops: Hops, aboard: Tiny, space: Tiny, max_cans: Tiny, can: Tiny, can_price: Tiny }

fn Sample.passage(self) -> Passage {
  Passage {
    yacht: Yacht {
      ..sloop,
      tank_litres: @aboard + @space,
      litres_aboard: @aboard,
      max_cans: @max_cans * 2,
      can_litres: @can / 2 + 1,
    },
    from: "Cape Town",
    stages: @hops.map(hop => Stage {
      need: Need { burn: hop.burn, with_reserve: hop.burn + hop.reserve },
      on_sale: hop.pumps > 0,
      price: Money.units(hop.price),
    }),
    can_price: Money.units(@can_price),
  }
}

// The least of these is the one to take: by cost, then cans, then the litres at each port in turn.
data Choice { cost: Int, cans: Int, bought: List<Int>, left: Int }
Choice is Ordered

fn every_plan(route: Passage) -> List<Choice> {
  yacht = route.yacht
  var plans = List.filled_by(yacht.max_cans + 1, cans => {
    Choice { cost: cans * route.can_price.units, cans, bought: [], left: yacht.litres_aboard }
  })

  for stage in route.stages {
    var longer = List<Choice>()
    for so_far in plans {
      for aboard in max(so_far.left, stage.need.with_reserve)
          ..=yacht.tank_litres + so_far.cans * yacht.can_litres {
        litres = aboard - so_far.left
        if litres > 0 and not stage.on_sale { break }
        longer.push(Choice {
          cost: so_far.cost + litres * stage.price.units,
          cans: so_far.cans,
          bought: so_far.bought + [litres],
          left: aboard - stage.need.burn,
        })
      }
    }

    plans = longer
  }

  plans
}

test "the plan is the best of all that there are, and is refused if there are none" (
  sample: Sample,
) {
  route = sample.passage()
  plans = every_plan(route)
  plain = fuel.plan(route) catch refusal {
    expect plans.is_empty()
    expect plan(route) fails same and same == refusal
    return
  }

  best = plans.min() else panic("the plain plan is one")
  expect purchases(route) == best.bought
  expect fuel.cans_to_buy(plan(route)) == best.cans

  fewest_litres = plans.map(each => each.bought.sum()).min()
  expect purchases(route).sum() == fewest_litres
  expect plain.sum(stop => stop.bought) == fewest_litres
}
