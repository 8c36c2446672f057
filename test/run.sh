#!/bin/sh
# Runs the built program, $PROGRAM, on a passage far longer than any real one.
set -eu

# Writes a delivery of $1 legs. Each takes six hours and burns 6 litres, so four share a day.
delivery() {
  awk -v legs="$1" -v tank="$2" 'BEGIN {
    printf "{\"yacht\": {\"name\": \"Petrel\", \"tank_litres\": %d, \"litres_per_hour\": 1},", tank
    printf "\"from\": \"Cape Town\", \"legs\": ["
    for (i = 0; i < legs; i++) {
      printf "%s{\"to\": \"Hout Bay\", \"miles\": 30, \"sail_knots\": 5,", (i ? "," : "")
      printf "\"motor_knots\": 5, \"motoring_percent\": 100}"
    }
    printf "], \"crew\": [{\"name\": \"Thandi\", \"day_rate\": 10, \"fares_home\": {\"Hout Bay\": 3}}],"
    printf "\"rates\": {\"fuel_per_litre\": 1, \"fuel_can\": 0, \"provisions_per_day\": 2},"
    printf "\"practice\": {\"start_hour\": 0, \"weather_percent\": 0,"
    printf "\"crew_rules\": [{\"from_miles\": 0, \"crew\": 1}]}}"
  }'
}

# Rewrites such a delivery for the cheapest fuel, with any number of 1-litre cans at $1 each. Every
# second port has no fuel, and each of the others charges a cent more than the last, from 1.00.
with_rising_prices() {
  sed -e 's/"litres_per_hour"/"max_cans": 9223372036854775807, "can_litres": 1, &/' \
    -e 's/"start_hour"/"cheapest_fuel": true, "min_reserve_litres": 10, &/' \
    -e "s/\"fuel_can\": 0/\"fuel_can\": $1/" |
    awk 'BEGIN { RS = "}" } { printf "%s", $0 } /"miles"/ {
      if (leg % 2) printf ", \"fuel_on_sale\": false"
      else printf ", \"fuel_per_litre\": %.2f", 1 + leg / 200
      leg++
    } $0 != "\n" { printf "}" }'
}

# Gives its skipper a journey home of $1 hours, and a fare and hours for 100,000 other ports.
# The hours spell each port in other capitals than the fares do.
with_hours_home() {
  awk -v hours="$1" -F '"Hout Bay": 3' '{
    printf "%s", $1
    for (i = 0; i < 100000; i++) printf "\"Port %d\": 1,", i
    printf "\"Hout Bay\": 3}, \"hours_home\": {"
    for (i = 0; i < 100000; i++) printf "\"PORT %d\": 1,", i
    printf "\"hout bay\": %s%s", hours, $2
  }'
}

expect_exit() {
  code=0
  "$PROGRAM" delivery.json > out 2> err || code=$?
  [ "$code" = "$1" ] || { echo "expected exit code $1, but got $code: $(cat err)"; exit 1; }
}

expect_line() {
  grep -qE -- "$2" "$1" || { echo "expected '$2' in $1, which ends: $(tail -n 20 "$1")"; exit 1; }
}

# That's 25,000 days. The 2 litres of reserve are bought once, and not for each leg.
delivery 100000 8 > delivery.json
expect_exit 0
expect_line out '^Total fixed fee +250,000\.00$'
expect_line out '^  Fuel +600,002\.00$'
expect_line out '^Estimated total +900,005\.00$'

# Each fuel row in Hebrew has a left-to-right mark on both sides of its port.
mark=$(printf '\342\200\216')
delivery 100000 8 | sed 's/Hout Bay/אילת/g' > delivery.json
expect_exit 0
expect_line out "^${mark}אילת${mark} +2 +6 +6 +2 +0 +6\.00\$"
expect_line out '^Estimated total +900,005\.00$'

# With no fuel after the first port, the reserve is 20% of all 600,000 litres.
delivery 100000 720000 | sed 's/100},{/&"fuel_on_sale": false, /g' > delivery.json
expect_exit 0
expect_line out '^  Fuel +720,000\.00$'

# With room for it, in the tanks or in free cans, all of the fuel is bought at the first port.
delivery 100000 1000000000 | with_rising_prices 0 > delivery.json
expect_exit 0
expect_line out '^  Fuel +600,010\.00$'
expect_line out '^  Fuel cans \(0\) '

delivery 100000 8 | with_rising_prices 0 > delivery.json
expect_exit 0
expect_line out '^  Fuel +600,010\.00$'
expect_line out '^  Fuel cans \(600002\) '
expect_line out '^Total fixed fee +250,000\.00$'

# No can saves as much as 500.00, so she has just enough for two legs and the reserve.
delivery 100000 8 | with_rising_prices 500 > delivery.json
expect_exit 0
expect_line out '^  Fuel +150,597,010\.00$'
expect_line out '^  Fuel cans \(14\) '

# She leaves at midnight, so 1,000 hours are 42 days.
delivery 100000 8 | with_hours_home 1000 > delivery.json
expect_exit 0
expect_line out '^  Thandi, 42 travel days at 10\.00 +420\.00$'
expect_line out '^Estimated total +900,425\.00$'

delivery 1 8 | with_hours_home 9223372036854775807 > delivery.json
expect_exit 1
expect_line err 'too large'

delivery 1 7 > delivery.json
expect_exit 1
expect_line err 'leg 1 needs 8 L'

delivery 0 8 > delivery.json
expect_exit 2
expect_line err 'needs at least one leg'
