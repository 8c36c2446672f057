Delivery of Petrel

Leg                      Miles  In port  At sea  Weather  Days  Crew
Cape Town to Mossel Bay    240       0h  1d 16h       8h   1-3     3
Mossel Bay to Knysna        48       6h      8h       2h     3     2

Litres, leaving  Aboard  Buy  Burn  Left  Cans    Cost
Cape Town            15   45    50    10     1  987.75
Mossel Bay           10   14    20     4     0  350.00

Crew    Joins at   Leaves at   Days
Thandi  Cape Town  Knysna       1-3
Pieter  Cape Town  Knysna       1-3
Aisha   Cape Town  Mossel Bay   1-3

Fixed fee                                      ZAR
  Thandi, 3 days at 2,000.00              6,000.00
  Pieter, 3 days at 900.00                2,700.00
  Aisha, 3 days at 800.00                 2,400.00
Total fixed fee                          11,100.00

Expenses, estimated and charged at cost
  Fuel                                    1,337.75
  Fuel cans (1)                             300.00
  Provisions                              1,620.00
  Port fees                                 870.50
  Thandi, home from Knysna                  700.00
  Pieter, home from Knysna                    0.00
  Aisha, home from Mossel Bay               450.00
Total expenses                            5,278.25

Estimated total                          16,378.25
