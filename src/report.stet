// Lays a quote out as plain text for the yacht's owner.
import ./amounts { Count, Price }
import ./columns { label }
import ./quote { Quote }

pub fn text(quote: Quote) -> Text {
  // The title is a table of one cell, so that it gets direction marks as any other line does.
  title = columns.format([["Delivery of {label(quote.yacht)}"]], [])
  [title, passage_table(quote), fuel_table(quote), crew_table(quote), price_table(quote)].join("\n")
}

fn passage_table(quote: Quote) -> Text {
  var rows: List<List<Text>> = [["Leg", "Miles", "In port", "At sea", "Weather", "Days", "Crew"]]
  for leg in quote.legs {
    rows.push([
      "{label(leg.from)} to {label(leg.to)}",
      leg.miles.with_commas(),
      days_and_hours(leg.timing.port_hours),
      days_and_hours(leg.timing.sea_hours),
      days_and_hours(leg.timing.weather_hours),
      day_range(leg.timing.first_day(), leg.timing.last_day()),
      "{leg.crew_aboard}",
    ])
  }

  columns.format(rows, [:left, :right, :right, :right, :right, :right, :right])
}

fn fuel_table(quote: Quote) -> Text {
  var rows: List<List<Text>> = [
    ["Litres, leaving", "Aboard", "Buy", "Burn", "Left", "Cans", "Cost"],
  ]
  for leg in quote.legs {
    rows.push([
      label(leg.from),
      leg.fuel.carried_over.with_commas(),
      if leg.fuel_on_sale { leg.fuel.bought.with_commas() } else { "-" },
      leg.fuel.need.burn.with_commas(),
      leg.fuel.left_over.with_commas(),
      leg.fuel.cans.with_commas(),
      money(leg.fuel_cost),
    ])
  }

  columns.format(rows, [:left, :right, :right, :right, :right, :right, :right])
}

fn crew_table(quote: Quote) -> Text {
  var rows: List<List<Text>> = [["Crew", "Joins at", "Leaves at", "Days"]]
  for member in quote.crew {
    days = day_range(member.stint.first_day, member.stint.last_day)
    rows.push([label(member.name), label(member.joins_at), label(member.leaves_at), days])
  }

  columns.format(rows, [:left, :left, :left, :right])
}

fn price_table(quote: Quote) -> Text {
  var rows: List<List<Text>> = [["Fixed fee", label(quote.currency)]]
  for member in quote.crew {
    rate = money(member.day_rate)
    days = member.stint.days().with_noun("day", "days")
    rows.push(["  {label(member.name)}, {days} at {rate}", money(member.pay)])
    if member.travel_days > 0 {
      travel_days = member.travel_days.with_noun("travel day", "travel days")
      rows.push(["  {label(member.name)}, {travel_days} at {rate}", money(member.travel_pay)])
    }
  }

  expenses = quote.expenses
  rows.append([
    ["Total fixed fee", money(quote.fixed_fee)],
    [],
    ["Expenses, estimated and charged at cost"],
    ["  Fuel", money(expenses.fuel)],
    ["  Fuel cans ({quote.cans})", money(expenses.cans)],
    ["  Provisions", money(expenses.provisions)],
    ["  Port fees", money(expenses.port_fees)],
  ])
  for member in quote.crew {
    rows.push([
      "  {label(member.name)}, home from {label(member.leaves_at)}",
      money(member.fare_home),
    ])
  }

  rows.append([
    ["Total expenses", money(expenses.total)],
    [],
    ["Estimated total", money(quote.total)],
  ])
  columns.format(rows, [:left, :right])
}

fn money(price: Price) -> Text { price.text().with_commas() }

fn day_range(first: Int, last: Int) -> Text {
  if first == last { "{first}" } else { "{first}-{last}" }
}

fn days_and_hours(hours: Count) -> Text {
  if hours < 24 { "{hours}h" } else { "{hours / 24}d {hours % 24}h" }
}

expect [0, 23, 24, 49].map(hours => days_and_hours(hours)) == ["0h", "23h", "1d 0h", "2d 1h"]
expect day_range(3, 3) == "3" and day_range(3, 5) == "3-5"
expect money(1_234_567.5) == "1,234,567.50"
