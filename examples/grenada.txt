Delivery of Southern Cross

Leg                     Miles  In port   At sea  Weather   Days  Crew
Cape Town to Saldanha      62    2d 0h      11h       2h    1-3     2
Saldanha to St Helena   1,650      12h  10d 22h    1d 3h   3-16     4
St Helena to Fortaleza  2,120    2d 0h   14d 9h    2d 4h  16-34     4
Fortaleza to Tobago     1,620    3d 0h    9d 8h   1d 10h  34-48     4
Tobago to Grenada          85    1d 0h      14h       3h  48-50     2

Litres, leaving  Aboard  Buy  Burn  Left  Cans       Cost
Cape Town           250    0    14   236     0       0.00
Saldanha            236    0   168    68     0       0.00
St Helena            68  416   387    97     4  17,264.00
Fortaleza            97  127   179    45     0   3,022.60
Tobago               45    0     5    40     0       0.00

Crew    Joins at   Leaves at  Days
Thandi  Cape Town  Grenada    1-50
Pieter  Cape Town  Grenada    1-50
Aisha   Saldanha   Tobago     3-48
Sipho   Saldanha   Tobago     3-48

Fixed fee                                       ZAR
  Thandi, 50 days at 2,200.00            110,000.00
  Pieter, 50 days at 1,100.00             55,000.00
  Aisha, 46 days at 700.00                32,200.00
  Sipho, 46 days at 700.00                32,200.00
Total fixed fee                          229,400.00

Expenses, estimated and charged at cost
  Fuel                                    20,286.60
  Fuel cans (4)                            1,360.00
  Provisions                              42,240.00
  Port fees                                8,300.00
  Thandi, home from Grenada               19,500.00
  Pieter, home from Grenada               19,500.00
  Aisha, home from Tobago                 21,000.00
  Sipho, home from Tobago                 22,400.00
Total expenses                           154,586.60

Estimated total                          383,986.60
