// When a delivery may be refused, stated from what was entered. `pricing.price` claims these.
import ./crew
import ./delivery { Delivery, Person }
import ./fuel
import ./ordinary
import ./passage
import ./ports
import ./refusal { Refusal }

// This is the last leg that needs whoever has this place on the crew list.
pub spec fn leaves_after(delivery: Delivery, place: Int, last_leg: Int) -> Bool {
  crew_rules = delivery.practice.crew_rules
  0 <= last_leg < delivery.legs.size
    and crew.is_needed(place, delivery.legs[last_leg], crew_rules)
    and every later in last_leg + 1..delivery.legs.size {
      not crew.is_needed(place, delivery.legs[later], crew_rules)
    }
}

pub spec fn has_hours(person: Person, port: Str) -> Bool {
  person.hours_home.is_empty() or ports.find(person.hours_home, port) is not none
}

// The refusal names this person and port, and the first thing that they lack to go home from there.
pub spec fn is_lacking(refusal: Refusal, person: Person, port: Str) -> Bool {
  has_fare = ports.find(person.fares_home, port) is not none
  match refusal {
    :no_fare_home(name, from) => name == person.name and from == port and not has_fare
    :no_hours_home(name, from) =>
      name == person.name and from == port and has_fare and not has_hours(person, port)
    else => false
  }
}

// What the refusal says is so, down to its names and figures.
pub spec fn is_true(refusal: Refusal, delivery: Delivery) -> Bool {
  Delivery { yacht, legs, practice, .. } = delivery
  people = delivery.crew
  match refusal {
    :no_crew_rule(leg, miles) => crew.is_first_uncovered(leg, miles, legs, practice.crew_rules)
    :too_few_crew(leg, required, listed) => leg < legs.size
      and crew.is_required(required, legs[leg].miles, practice.crew_rules)
      and listed == people.size
      and listed < required
    :listed_twice(name) => crew.is_listed_twice(name, people)
    // Who leaves where isn't known until every leg has a rule.
    :no_fare_home(_, _) | :no_hours_home(_, _) => crew.are_covered(legs, practice.crew_rules)
      and any place, person in people {
        any i, leg in legs {
          leaves_after(delivery, place, i) and is_lacking(refusal, person, leg.to)
        }
      }
    :too_much_fuel(leg, needed, capacity) => leg < legs.size
      and needed == fuel.litres_needed(delivery, leg)
      and capacity == passage.capacity(yacht)
      and needed > capacity
    :too_far_between_fuel(_, _, _, _) | :no_fuel_at_start(_, _, _) =>
      fuel.passage_of(delivery) returns route and route.is_short(refusal)
    :too_large => not ordinary.is_delivery(delivery)
  }
}

pub spec fn is_for_fuel(refusal: Refusal) -> Bool {
  refusal is :too_much_fuel(_, _, _)
    | :too_far_between_fuel(_, _, _, _)
    | :no_fuel_at_start(_, _, _)
}

// A passage doesn't say where she prefers to buy, so that can't decide this.
pub spec fn has_no_fuel_plan(delivery: Delivery) -> Bool {
  fuel.passage_of(delivery) returns route and not route.has_plan()
}

// Every leg can be crewed and fuelled, and everyone who's needed has a way home that can be priced.
pub spec fn is_workable(delivery: Delivery) -> Bool {
  Delivery { yacht, legs, practice, .. } = delivery
  crew.are_distinct(delivery.crew) and not has_no_fuel_plan(delivery) and every i, leg in legs {
    crew.is_covered(leg.miles, practice.crew_rules)
      and not crew.is_needed(delivery.crew.size, leg, practice.crew_rules)
      and fuel.litres_needed(delivery, i) <= passage.capacity(yacht)
      and every place, person in delivery.crew {
        if leaves_after(delivery, place, i) {
          ports.find(person.fares_home, leg.to) is not none and has_hours(person, leg.to)
        }
      }
  }
}
