// Decides who sails which legs, and so which days each of them is paid for.
import ./amounts { Positive }
import ./delivery { CrewRule, Leg, Person }
import ./names
import ./refusal { Refusal }
import ./schedule { Timing }

// One person's time aboard. The legs are indexes, and both ends of each range are included.
pub data Stint { first_leg: Size, last_leg: Size, first_day: Positive, last_day: Positive }
  where first_leg <= last_leg and first_day <= last_day

pub fn Stint.sails(self, leg: Int) -> Bool {
  // The rules count a leg's crew with this too, so they couldn't show a slip in it.
  claim result == not (leg < @first_leg or leg > @last_leg)

  @first_leg <= leg <= @last_leg
}

// Days are counted over the whole stint and not leg by leg, so one that two legs share counts once.
pub fn Stint.days(self) -> Positive { @last_day - @first_day + 1 }

pub spec fn is_covered(miles: Int, rules: [CrewRule]) -> Bool {
  any rule in rules { miles >= rule.from_miles }
}

pub spec fn are_covered(legs: [Leg], rules: [CrewRule]) -> Bool {
  every leg in legs { is_covered(leg.miles, rules) }
}

// The leg with this index has these miles, and is the first that no rule covers.
pub spec fn is_first_uncovered(leg: Size, miles: Int, legs: [Leg], rules: [CrewRule]) -> Bool {
  leg < legs.size
    and miles == legs[leg].miles
    and not is_covered(miles, rules)
    and are_covered(legs[..leg], rules)
}

// This count is the most that any rule asks of a leg.
pub spec fn is_required(count: Int, miles: Int, rules: [CrewRule]) -> Bool {
  every rule in rules {
    if miles >= rule.from_miles { count >= rule.crew }
  } and any rule in rules { miles >= rule.from_miles and count == rule.crew }
}

// Returns none if no rule covers a leg of this length.
fn required(miles: Int, rules: [CrewRule]) -> Positive? {
  claim (result is not none) == is_covered(miles, rules)
  claim if result is some(count) { is_required(count, miles, rules) }

  rules.filter(rule => miles >= rule.from_miles).max_by(rule => rule.crew)?.crew
}

// Refuses a leg that no rule covers, since there's no knowing what crew she wants for it.
pub fn required_by_leg(legs: [Leg], rules: [CrewRule]) -> List<Positive> {
  claim succeeds == are_covered(legs, rules)
  claim if succeeds {
    result.size == legs.size and every i, leg in legs { is_required(result[i], leg.miles, rules) }
  }

  claim if fails refusal {
    refusal is :no_crew_rule(leg, miles) and is_first_uncovered(leg, miles, legs, rules)
  }

  var needs = List<Positive>()
  for i, leg in legs {
    needs.push(required(leg.miles, rules) else fail Refusal.no_crew_rule(i, leg.miles))
  }

  needs
}

// The leg can't sail without whoever has this place on the crew list. The skipper's place is 0.
pub spec fn is_needed(place: Int, leg: Leg, rules: [CrewRule]) -> Bool {
  any rule in rules { leg.miles >= rule.from_miles and rule.crew > place }
}

// The stint runs from the first leg that needs this person to the last.
pub spec fn is_stint_of(stint: Stint, place: Int, legs: [Leg], rules: [CrewRule]) -> Bool {
  stint.last_leg < legs.size
    and is_needed(place, legs[stint.first_leg], rules)
    and is_needed(place, legs[stint.last_leg], rules)
    and every i, leg in legs {
      if is_needed(place, leg, rules) { stint.first_leg <= i <= stint.last_leg }
    }
}

// Names with the same key are taken for the same person.
pub spec fn are_distinct(people: [Person]) -> Bool {
  every later in 0..people.size {
    every earlier in 0..later {
      names.key(people[earlier].name) != names.key(people[later].name)
    }
  }
}

// Someone by this name comes after another entry for the same person.
pub spec fn is_listed_twice(name: Str, people: [Person]) -> Bool {
  any later in 0..people.size {
    people[later].name == name and any earlier in 0..later {
      names.key(people[earlier].name) == names.key(people[later].name)
    }
  }
}

fn check_distinct(people: [Person]) {
  claim succeeds == are_distinct(people)
  claim if fails refusal {
    refusal is :listed_twice(name) and is_listed_twice(name, people)
  }

  var seen = Set<Text>()
  for at, person in people {
    invariant every key: Text {
      seen.has(key) == any earlier in 0..at { names.key(people[earlier].name) == key }
    }

    if not seen.add(names.key(person.name)) { fail Refusal.listed_twice(person.name) }
  }
}

// Returns the stint of whoever has this place on the crew list, or none if no leg needs them. They
// stay aboard for a shorter leg between two that need them, so nobody goes home twice.
fn stint_for(place: Size, needs: [Positive], timings: [Timing]) -> Stint? {
  require needs.size == timings.size
  proved require schedule.is_in_order(timings)

  first_leg = try needs.find_where(need => need > place)
  last_leg = try needs.find_last_where(need => need > place)
  first_day = timings[first_leg].first_day()
  Stint { first_leg, last_leg, first_day, last_day: timings[last_leg].last_day() }
}

// Takes people from the top of the list, and returns a stint for each one who's needed, in order.
pub fn plan(legs: [Leg], timings: [Timing], people: [Person], rules: [CrewRule]) -> List<Stint> {
  require legs.size == timings.size
  proved require schedule.is_in_order(timings)
  claim succeeds
    == (are_distinct(people)
      and are_covered(legs, rules)
      and every leg in legs { not is_needed(people.size, leg, rules) })
  claim if succeeds { result.size <= people.size }
  claim if succeeds {
    every i, leg in legs {
      every rule in rules {
        if leg.miles >= rule.from_miles { result.count(stint => stint.sails(i)) >= rule.crew }
      }
    }
  }

  claim if succeeds {
    every stint in result {
      stint.last_leg < legs.size
        and stint.first_day == timings[stint.first_leg].first_day()
        and stint.last_day == timings[stint.last_leg].last_day()
    }
  }

  claim if succeeds {
    every place, stint in result { is_stint_of(stint, place, legs, rules) }
  }

  claim if succeeds {
    every leg in legs { not is_needed(result.size, leg, rules) }
  }

  claim if fails refusal {
    match refusal {
      :listed_twice(name) => is_listed_twice(name, people)
      :no_crew_rule(leg, miles) => is_first_uncovered(leg, miles, legs, rules)
      :too_few_crew(leg, count, listed) => leg < legs.size
        and is_required(count, legs[leg].miles, rules)
        and listed == people.size
        and listed < count
      else => false
    }
  }

  check_distinct(people)
  needs = required_by_leg(legs, rules)
  if needs.find_where(need => need > people.size) is some(leg) {
    fail Refusal.too_few_crew(leg, needs[leg], people.size)
  }

  var stints = List<Stint>()
  while stint_for(stints.size, needs, timings) is some(next) {
    decreases people.size - stints.size
    invariant every i, need in needs {
      stints.count(stint => stint.sails(i)) >= min(need, stints.size)
    }

    stints.push(next)
  }

  stints
}
