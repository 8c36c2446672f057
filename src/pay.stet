// Works out what each person who sails costs: their pay, their provisions and their way home.
import ./amounts { Price, cost_of, total_of }
import ./crew { Stint }
import ./delivery { Delivery }
import ./ordinary
import ./ports
import ./quote { CrewMember }
import ./reasons
import ./refusal { Refusal }
import ./schedule { Timing }

// The pay, travel pay, provisions and fares each come to at most this many cents.
pub spec fn costs_are_within(members: [CrewMember], cents: Int) -> Bool {
  members.sum(member => member.pay).units <= cents
    and members.sum(member => member.travel_pay).units <= cents
    and members.sum(member => member.provisions).units <= cents
    and members.sum(member => member.fare_home).units <= cents
}

fn engage(delivery: Delivery, timings: [Timing], place: Size, stint: Stint) -> CrewMember {
  require timings.size == delivery.legs.size
  require place < delivery.crew.size and stint.last_leg < delivery.legs.size

  person = delivery.crew[place]
  leaves_at = delivery.legs[stint.last_leg].to
  pay = cost_of(stint.days(), person.day_rate)
  provisions = cost_of(stint.days(), delivery.rates.provisions_per_day)
  fare_home =
    ports.find(person.fares_home, leaves_at) else fail Refusal.no_fare_home(person.name, leaves_at)
  hours_home = if person.hours_home.is_empty() {
    0
  } else {
    ports.find(person.hours_home, leaves_at) else fail Refusal.no_hours_home(person.name, leaves_at)
  }

  travel_days = schedule.travel_days(timings[stint.last_leg], hours_home)
  CrewMember {
    name: person.name,
    joins_at: delivery.port_before(stint.first_leg),
    leaves_at,
    stint,
    day_rate: person.day_rate,
    pay,
    travel_days,
    travel_pay: cost_of(travel_days, person.day_rate),
    provisions,
    fare_home,
  }
}

pub fn engage_crew(delivery: Delivery, timings: [Timing], stints: [Stint]) -> List<CrewMember> {
  require timings.size == delivery.legs.size and stints.size <= delivery.crew.size
  proved require every stint in stints { stint.last_leg < delivery.legs.size }
  claim if fails refusal {
    refusal is :too_large or any place, stint in stints {
      reasons.is_lacking(refusal, delivery.crew[place], delivery.legs[stint.last_leg].to)
    }
  }

  spec is_ordinary = ordinary.is_delivery(delivery)
    and every stint in stints { stint.last_day <= ordinary.days }
    and every timing in timings { timing.end <= ordinary.days * 24 }
  claim if is_ordinary {
    if succeeds {
      costs_are_within(result, ordinary.subtotal_cents)
    } else {
      fails :no_fare_home(_, _) | :no_hours_home(_, _)
    }
  }

  claim if succeeds { result.map(member => member.stint) == stints }
  claim if succeeds {
    every i in 0..delivery.legs.size {
      result.count(member => member.stint.sails(i)) == stints.count(stint => stint.sails(i))
    }
  }

  claim if succeeds {
    every place, member in result {
      person = delivery.crew[place]
      member.name == person.name
        and member.joins_at == delivery.port_before(member.stint.first_leg)
        and member.leaves_at == delivery.legs[member.stint.last_leg].to
        and member.day_rate == person.day_rate
        and member.pay == person.day_rate * member.stint.days()
        and member.provisions == delivery.rates.provisions_per_day * member.stint.days()
        and ports.find(person.fares_home, delivery.legs[member.stint.last_leg].to)
          == member.fare_home
    }
  }

  claim if succeeds {
    every place, member in result {
      end = timings[member.stint.last_leg].end
      hours = ports.find(delivery.crew[place].hours_home, member.leaves_at) else 0
      reasons.has_hours(delivery.crew[place], member.leaves_at)
        and member.travel_days == (end + hours - 1) / 24 - (end - 1) / 24
        and member.travel_pay == delivery.crew[place].day_rate * member.travel_days
        and member.pay + member.travel_pay
          == delivery.crew[place].day_rate * (member.stint.days() + member.travel_days)
    }
  }

  var members = List<CrewMember>()
  for place, stint in stints {
    invariant if is_ordinary { costs_are_within(members, place * ordinary.person_cents) }

    members.push(engage(delivery, timings, place, stint))
  }

  members
}

// The fixed fee is everyone's pay, aboard and travelling home.
pub fn fixed_fee(members: [CrewMember]) -> Price {
  aboard = total_of(members.map(member => member.pay))
  total_of([aboard, total_of(members.map(member => member.travel_pay))])
}
