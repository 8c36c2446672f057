{
  "yacht": {"name": "Kestrel", "tank_litres": 60, "litres_per_hour": 2,
            "litres_aboard": 50, "max_cans": 4},
  "from": "Cape Town",
  "port_fee": 100,
  "legs": [
    {"to": "Saldanha", "miles": 60, "sail_knots": 5, "motor_knots": 5,
     "motoring_percent": 25, "port_hours": 20, "port_fee": 350},
    {"to": "Lüderitz", "miles": 420, "sail_knots": 6, "motor_knots": 4,
     "motoring_percent": 50, "port_hours": 10, "port_fee": 500},
    {"to": "Spencer Bay", "miles": 60, "sail_knots": 5, "motor_knots": 5,
     "motoring_percent": 50, "port_hours": 26},
    {"to": "Walvis Bay", "miles": 200, "sail_knots": 5, "motor_knots": 5,
     "motoring_percent": 25, "port_hours": 1, "weather_percent": 10,
     "fuel_per_litre": 24.50, "port_fee": 620.50},
    {"to": "Swakopmund", "miles": 20, "sail_knots": 5, "motor_knots": 5,
     "motoring_percent": 100, "port_hours": 7}
  ],
  "crew": [
    {"name": "Thandi", "day_rate": 2000, "fares_home": {"Swakopmund": 3200}},
    {"name": "Pieter", "day_rate": 900, "fares_home": {"Swakopmund": 2900}},
    {"name": "Aisha", "day_rate": 800,
     "fares_home": {"Lüderitz": 2100, "Walvis Bay": 2750, "Swakopmund": 3050}},
    {"name": "Sipho", "day_rate": 700}
  ],
  "rates": {"currency": "NAD", "fuel_per_litre": 21.95, "fuel_can": 300, "provisions_per_day": 180}
}
