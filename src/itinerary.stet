// Puts each leg's hours, crew and fuel together, and prices the fuel that's bought for it.
import ./amounts { cost_of }
import ./crew
import ./delivery { Delivery }
import ./fuel { Fuelling }
import ./ordinary
import ./quote { CrewMember, LegPlan }
import ./schedule { Timing }

pub fn plan(
  delivery: Delivery,
  timings: [Timing],
  stops: [Fuelling],
  members: [CrewMember],
) -> List<LegPlan> {
  require timings.size == delivery.legs.size and stops.size == delivery.legs.size
  proved require crew.are_covered(delivery.legs, delivery.practice.crew_rules)
  claim succeeds or fails :too_large
  spec is_ordinary =
    ordinary.is_delivery(delivery) and stops.sum(stop => stop.bought) <= ordinary.passage_litres
  claim if is_ordinary {
    succeeds and result.sum(leg => leg.fuel_cost).units <= ordinary.subtotal_cents
  }

  claim if succeeds { result.map(leg => leg.fuel) == stops }
  claim if succeeds {
    result.size == delivery.legs.size and every i, leg in result {
      leg.from == delivery.port_before(i)
        and leg.to == delivery.legs[i].to
        and leg.miles == delivery.legs[i].miles
        and leg.timing == timings[i]
        and crew.is_required(leg.crew_required, leg.miles, delivery.practice.crew_rules)
        and leg.fuel_on_sale == delivery.legs[i].fuel_on_sale
        and leg.fuel == stops[i]
        and leg.crew_aboard == members.count(member => member.stint.sails(i))
        and leg.fuel_cost
          == (delivery.legs[i].fuel_per_litre else delivery.rates.fuel_per_litre) * leg.fuel.bought
    }
  }

  crew_required = crew.required_by_leg(delivery.legs, delivery.practice.crew_rules)
  var legs = List<LegPlan>()
  for i, leg in delivery.legs {
    invariant if is_ordinary {
      legs.sum(each => each.fuel_cost).units
        <= stops[..i].sum(stop => stop.bought) * ordinary.price_cents
    }

    spec each_litre = leg.fuel_per_litre else delivery.rates.fuel_per_litre
    prove if is_ordinary {
      stops[i].bought * each_litre.units <= stops[i].bought * ordinary.price_cents
    }

    legs.push(LegPlan {
      from: delivery.port_before(i),
      to: leg.to,
      miles: leg.miles,
      timing: timings[i],
      crew_required: crew_required[i],
      crew_aboard: members.count(member => member.stint.sails(i)),
      fuel_on_sale: leg.fuel_on_sale,
      fuel: stops[i],
      fuel_cost: cost_of(stops[i].bought, leg.fuel_per_litre else delivery.rates.fuel_per_litre),
    })
  }

  legs
}
