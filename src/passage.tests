// Builds the passages that fuel.tests and cheapest.tests plan fuel for.

// This holds 100 litres in its tanks, and 160 with every can.
pub const sloop = Yacht { name: "Sloop", tank_litres: 100, litres_per_hour: 2.5, max_cans: 3 }

// Each leg is its burn, and that with its reserve. The legs with no fuel are given by their
// indexes. Fuel costs 20 everywhere, unless `prices` has one for each leg.
pub fn sailing(
  litres: [(Count, Count)],
  yacht: Yacht,
  no_fuel: [Int] = [],
  prices: [Price] = [],
  can_price: Price = 300,
) -> Passage {
  stages = List.filled_by(litres.size, leg => {
    (burn, with_reserve) = litres[leg]
    price: Price = if prices.is_empty() { 20 } else { prices[leg] }
    Stage { need: Need { burn, with_reserve }, on_sale: not no_fuel.has(leg), price }
  })

  Passage { yacht, from: "Cape Town", stages, can_price }
}
