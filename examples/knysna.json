{
  "yacht": {"name": "Petrel", "tank_litres": 40, "litres_per_hour": 2.5,
            "litres_aboard": 15, "max_cans": 2},
  "from": "Cape Town",
  "port_fee": 100,
  "legs": [
    {"to": "Mossel Bay", "miles": 240, "sail_knots": 5, "motor_knots": 7,
     "motoring_percent": 50, "port_fee": 350},
    {"to": "Knysna", "miles": 48, "sail_knots": 5, "motor_knots": 6,
     "motoring_percent": 100, "port_hours": 6, "fuel_per_litre": 25, "port_fee": 420.50}
  ],
  "crew": [
    {"name": "Thandi", "day_rate": 2000, "fares_home": {"Knysna": 700}},
    {"name": "Pieter", "day_rate": 900, "fares_home": {"Knysna": 0}},
    {"name": "Aisha", "day_rate": 800, "fares_home": {"Mossel Bay": 450}}
  ],
  "rates": {"fuel_per_litre": 21.95, "fuel_can": 300, "provisions_per_day": 180}
}
