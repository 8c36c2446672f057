Delivery of Kestrel

Leg                        Miles  In port  At sea  Weather  Days  Crew
Cape Town to Saldanha         60      20h     12h       3h   1-2     2
Saldanha to Lüderitz         420      10h  3d 12h      17h   2-7     3
Lüderitz to Spencer Bay       60    1d 2h     12h       3h   7-9     3
Spencer Bay to Walvis Bay    200       1h  1d 16h       4h  9-10     3
Walvis Bay to Swakopmund      20       7h      4h       1h    11     2

Litres, leaving  Aboard  Buy  Burn  Left  Cans      Cost
Cape Town            50    0     6    44     0      0.00
Saldanha             44   57    84    17     3  1,251.15
Lüderitz             17    0    12     5     0      0.00
Spencer Bay           5   19    20     4     0    465.50
Walvis Bay            4    6     8     2     0    131.70

Crew    Joins at   Leaves at   Days
Thandi  Cape Town  Swakopmund  1-11
Pieter  Cape Town  Swakopmund  1-11
Aisha   Saldanha   Walvis Bay  2-10

Fixed fee                                      NAD
  Thandi, 11 days at 2,000.00            22,000.00
  Pieter, 11 days at 900.00               9,900.00
  Aisha, 9 days at 800.00                 7,200.00
Total fixed fee                          39,100.00

Expenses, estimated and charged at cost
  Fuel                                    1,848.35
  Fuel cans (3)                             900.00
  Provisions                              5,580.00
  Port fees                               1,570.50
  Thandi, home from Swakopmund            3,200.00
  Pieter, home from Swakopmund            2,900.00
  Aisha, home from Walvis Bay             2,750.00
Total expenses                           18,748.85

Estimated total                          57,848.85
