# Reviews

## 2027-01-06, at 5f3b0e9 (after "Pay for the journey home")

No bug was found.

### What was tried
- 6,000 random deliveries, against a separate model that counts days hour by hour and searches all
  fuel plans. They mixed journeys home, start hours, late joiners, repeated ports, ports with no fuel
  and tied prices. All 3,307 printed quotes matched in every word and figure, and the model refused
  the other 2,693 too.
- Odd JSON: repeated and misspelled keys, nulls, fractions, exponents, numbers at the edge of 64 bits,
  control characters in names, other encodings, deep nesting, a delivery twice or inside another, and
  a file cut at every byte. Each was read rightly or rejected.
- A link, a pipe, a folder, a missing file, the command's own output as input, and a full disk.
- 100,000 legs with `cheapest_fuel`, at rising, falling, tied and sawtooth prices, took under 0.4 s,
  and 0.7 s with a crew of 1,000. The largest delivery in README.md's table of sizes is priced.
- The library from another project: README.md's example, travel pay, and a delivery that's edited, or
  written as JSON and read back.

### For the owner to decide
Each of these keeps to the written rules, but could cost someone money without a warning. The inputs
are the named example with just the changes given.

1. **Hours that are never used can still lose someone their travel pay.** In Knysna, give Thandi fares
   of `{"Knysna": 700, "Knysa": 700}` and hours of `{"Knysa": 8}`. She gets no travel day, and is
   2,000.00 short. That can happen if the refusal for a missing fare is answered by adding a fare, and
   the misspelled one is left in. Likewise in Swakopmund, Aisha gets nothing with hours only from
   Lüderitz, as the ticket asks. Should it warn when someone has hours, but none from where they leave?
2. **A journey of up to 23 hours can add no pay.** In Knysna with `start_hour` 9, the last leg ends at
   01:00. Thandi's 23 hours home add nothing, since that day is already paid aboard, and 24 hours add
   2,000.00. That follows from "nobody is paid twice for one day", but no case in the ticket shows it.
   Is it what's wanted?
3. **A library caller can lose a misspelled field.** Read by `json.decode`, a delivery with `hour_home`
   for `hours_home` is priced with no travel pay. The command rejects it, because it uses
   `json.decode_strict`. Should the library offer that strict reader itself?

Two gaps that the owner has already settled are still there:
- O'Neil and O’Neil are both paid, and both count toward the crew that a leg needs.
- Time for weather burns no fuel. A leg of 48 hours' motoring at 2.5 L an hour, with 24 more hours for
  weather, sets out with 144 L. Motoring for all 72 would take 180 L.

## 2027-01-06, at c210bca (a second look, where the review above didn't go)

No bug was found.

### What was tried
- The wording of refusals, and money of every size: 4,000 random deliveries against a model in exact
  fractions, with prices up to 10,000,000,000,000 given as numbers or as text. All 2,764 refusals, of
  six kinds, matched word for word, and all 1,236 totals matched. The largest total that fits in 64
  bits is printed, and one cent more is refused.
- Each field in turn left out, negative or of the wrong type (640 inputs). Prices such as `21,95`,
  `"R21.95"` and `21.955`, a key repeated by way of an escape, Windows line ends, and odd command lines.
- Names and ports with wide letters, split accents, emoji, direction marks and right-to-left scripts,
  and 17 pairs of names that are alike or nearly so.
- A crew of 100,000, 1,000 crew rules on 100,000 legs, a run of 100,000 legs without fuel, and a name of
  900,000 characters. Each took under 0.6 s.
- Input that came a byte at a time for a minute, output left unread for a minute, and 200 runs on a file
  that kept being replaced. Every quote was whole and right.
- From another project, `to_text` on the three examples, and taking a refusal apart.

### For the owner to decide
Each of these keeps to the written rules. The three questions above are still open too.

1. **A run without fuel can have far less reserve than `reserve_percent` suggests.** In Knysna with
   `max_cans` 5, make the passage one leg of 288 miles, all motoring at 6 knots. It burns 120 L, and is
   refused because 144 L won't fit. Enter it as six legs of 48 miles, with no fuel on legs 2 to 6, and
   it's quoted with 124 L. That's 4 L, or 3%, to spare, for all six legs and their weather. The ticket
   did say that reserves don't add up. Should the percentage cover the whole run to the next fuel?
2. **A passage that's all sailing can set out with empty tanks.** In Knysna, set `litres_aboard` and
   both legs' `motoring_percent` to 0. She buys nothing, even with a `reserve_percent` of 300, which is
   the setting that README.md says to raise for bad weather. `min_reserve_litres` does help, but is 0
   if left out. Should it be more for a yacht with an engine?
3. **A port in a right-to-left script can put figures under the wrong headings.** In Knysna, rename
   Mossel Bay to `"\u05d0\u05d9\u05dc\u05ea"` (Eilat, in Hebrew), in Aisha's fare too. The text is written in the
   right order. But laid out by Unicode's rules of direction (tried with FriBidi), that port's fuel row
   runs backwards, as `350.00 0 4 20 14 10`. Will she use such names?
4. **An invisible character in a pasted name can show on the quote, or get it refused.** In Knysna,
   `"\u202aPieter\u202c"` is printed as `�Pieter�`. In Swakopmund, a last port of `"Swakopmund\u200b"` is refused
   for want of Thandi's fare, though she has one that looks the same. So is a last port of Lüderitz
   whose accent is typed another way in the fare. Should ports be matched as people's names are?
