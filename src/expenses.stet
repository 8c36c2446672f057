// Adds up what she'll pay others.
import ./amounts { Count, cost_of, total_of }
import ./delivery { Delivery }
import ./ordinary
import ./pay
import ./quote { CrewMember, Expenses, LegPlan }

pub fn add_up(
  delivery: Delivery,
  legs: [LegPlan],
  members: [CrewMember],
  can_count: Count,
) -> Expenses {
  claim succeeds or fails :too_large
  spec is_ordinary = ordinary.is_delivery(delivery)
    and legs.sum(leg => leg.fuel_cost).units <= ordinary.subtotal_cents
    and pay.costs_are_within(members, ordinary.subtotal_cents)
    and can_count <= ordinary.passage_litres
  claim if is_ordinary { succeeds and result.total.units <= ordinary.expenses_cents }
  claim if succeeds {
    result.fuel == legs.sum(leg => leg.fuel_cost)
      and result.cans == delivery.rates.fuel_can * can_count
      and result.provisions == members.sum(member => member.provisions)
      and result.port_fees == delivery.port_fee + delivery.legs.sum(leg => leg.port_fee)
      and result.travel_home == members.sum(member => member.fare_home)
      and result.total
        == result.fuel + result.cans + result.provisions + result.port_fees + result.travel_home
  }

  prove if is_ordinary {
    delivery.legs.sum(leg => leg.port_fee).units <= ordinary.leg_count * ordinary.price_cents
  } by {
    sum_bounds(delivery.legs, leg => leg.port_fee.units, 0, ordinary.price_cents)
  }

  fuel_cost = total_of(legs.map(leg => leg.fuel_cost))
  cans = cost_of(can_count, delivery.rates.fuel_can)
  provisions = total_of(members.map(member => member.provisions))
  port_fees = total_of([delivery.port_fee, total_of(delivery.legs.map(leg => leg.port_fee))])
  travel_home = total_of(members.map(member => member.fare_home))
  total = total_of([fuel_cost, cans, provisions, port_fees, travel_home])
  Expenses { fuel: fuel_cost, cans, provisions, port_fees, travel_home, total }
}
