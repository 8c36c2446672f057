{
  "yacht": {"name": "Southern Cross", "tank_litres": 400, "litres_per_hour": 3.2,
            "litres_aboard": 250, "max_cans": 8, "can_litres": 25},
  "from": "Cape Town",
  "port_fee": 950,
  "legs": [
    {"to": "Saldanha", "miles": 62, "sail_knots": 6, "motor_knots": 6,
     "motoring_percent": 40, "port_hours": 48, "port_fee": 400},
    {"to": "St Helena", "miles": 1650, "sail_knots": 6.5, "motor_knots": 5.5,
     "motoring_percent": 20, "port_hours": 12, "weather_percent": 10, "port_fee": 1900},
    {"to": "Fortaleza", "miles": 2120, "sail_knots": 6.5, "motor_knots": 5.5,
     "motoring_percent": 35, "port_hours": 48, "fuel_per_litre": 41.50, "port_fee": 2600},
    {"to": "Tobago", "miles": 1620, "sail_knots": 7.5, "motor_knots": 6.5,
     "motoring_percent": 25, "port_hours": 72, "fuel_per_litre": 23.80, "port_fee": 1100},
    {"to": "Grenada", "miles": 85, "sail_knots": 6.5, "motor_knots": 6,
     "motoring_percent": 10, "port_hours": 24, "port_fee": 1350}
  ],
  "crew": [
    {"name": "Thandi", "day_rate": 2200, "fares_home": {"Grenada": 19500}},
    {"name": "Pieter", "day_rate": 1100, "fares_home": {"Grenada": 19500}},
    {"name": "Aisha", "day_rate": 700, "fares_home": {"Tobago": 21000, "Grenada": 19500}},
    {"name": "Sipho", "day_rate": 700, "fares_home": {"Tobago": 22400, "Grenada": 20900}}
  ],
  "rates": {"fuel_per_litre": 21.95, "fuel_can": 340, "provisions_per_day": 220},
  "practice": {"start_hour": 6, "weather_percent": 15, "reserve_percent": 25}
}
