# Reviews

## 2027-01-06, at 5f3b0e9 (after "Pay for the journey home")

No bug was found.

### What was tried
- 6,000 random deliveries, against a separate model that counts days hour by hour and searches all
  fuel plans. They mixed journeys home, start hours, late joiners, repeated ports, ports with no fuel
  and tied prices. All 3,307 printed quotes matched in every word and figure, and the model refused
  the other 2,693 too.
- Odd JSON: repeated and misspelled keys, nulls, fractions, exponents, numbers at the edge of 64 bits,
  control characters in names, other encodings, deep nesting, a delivery twice or inside another, and
  a file cut at every byte. Each was read rightly or rejected.
- A link, a pipe, a folder, a missing file, the command's own output as input, and a full disk.
- 100,000 legs with `cheapest_fuel`, at rising, falling, tied and sawtooth prices, took under 0.4 s,
  and 0.7 s with a crew of 1,000. The largest delivery in README.md's table of sizes is priced.
- The library from another project: README.md's example, travel pay, and a delivery that's edited, or
  written as JSON and read back.

### For the owner to decide
Each of these keeps to the written rules, but could cost someone money without a warning. The inputs
are the named example with just the changes given.

1. **Hours that are never used can still lose someone their travel pay.** In Knysna, give Thandi fares
   of `{"Knysna": 700, "Knysa": 700}` and hours of `{"Knysa": 8}`. She gets no travel day, and is
   2,000.00 short. That can happen if the refusal for a missing fare is answered by adding a fare, and
   the misspelled one is left in. Likewise in Swakopmund, Aisha gets nothing with hours only from
   Lüderitz, as the ticket asks. Should it warn when someone has hours, but none from where they leave?
2. **A journey of up to 23 hours can add no pay.** In Knysna with `start_hour` 9, the last leg ends at
   01:00. Thandi's 23 hours home add nothing, since that day is already paid aboard, and 24 hours add
   2,000.00. That follows from "nobody is paid twice for one day", but no case in the ticket shows it.
   Is it what's wanted?
3. **A library caller can lose a misspelled field.** Read by `json.decode`, a delivery with `hour_home`
   for `hours_home` is priced with no travel pay. The command rejects it, because it uses
   `json.decode_strict`. Should the library offer that strict reader itself?

Two gaps that the owner has already settled are still there:
- O'Neil and O’Neil are both paid, and both count toward the crew that a leg needs.
- Time for weather burns no fuel. A leg of 48 hours' motoring at 2.5 L an hour, with 24 more hours for
  weather, sets out with 144 L. Motoring for all 72 would take 180 L.
