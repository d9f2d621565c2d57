# Reviews

## 2027-01-09, at ac6f9c4
One small bug, and four gaps for the owner to decide. The first gap matters more than the bug.

### What was tried
- A separate model, written from the rules in README.md and NOTES.md after reading the code, on 2,000
  drawn farms without luck. They had stocktakes, named and full tanks, ties, seasonal cooling water, and
  checks that always or never fail. `moves`, and the yearly tables of `years`, agreed on every farm.
- Luck: the number of males sold over 600 seeds has the right mean and spread. A plan's feed and
  steadiness in `compare` match 20 runs of `years`.
- Near misses of a tank's name, odd plan names, numbers and months, a repeated field, a file that's
  empty, cut short, doubled or piped in, and the ends of `--seed`. Each was read or plainly refused.
- Size: 100,000 stocktake groups, 20,000 purchases or 10,000 tanks take about 2 s or less. A million
  fish a year for ten years take 106 s and 1.1 GB, or with 1,400 tanks 179 s and 1.5 GB, as README.md says.

### Bugs
**1. An overloaded cooling tank keeps a lighter fish that would fit elsewhere** (minor, since the run
reports overcrowding and a shortage either way).

Input: examples/working_farm.json, with the `count` of the C tanks set to 3, and these as the
stocktake's only groups. Run `moves FILE wind-down`.

    {"tank": "C1", "fish": 1,   "kg_each": 14, "age_months": 78, "read_as": "female"},
    {"tank": "C1", "fish": 155, "kg_each": 8,  "age_months": 78, "read_as": "female"},
    {"tank": "C2", "fish": 100, "kg_each": 14, "age_months": 78, "read_as": "female"},
    {"tank": "C3", "fish": 124, "kg_each": 10, "age_months": 78, "read_as": "female"}

Right answer: C1 is 4 kg over its limit of 1,250, and C3 has 10 kg of room. So in 2030-07 the 14 kg fish
is refused, and one of 8 kg is thinned from C1 to C3. NOTES.md says: "If an overloaded cooling tank's
heaviest fish fits nowhere, she's a shortage, and lighter fish leave until the tank is within its limit".

What it did: it refused the 14 kg fish and moved none. C3's room went unused, and `years` shows C1 at
`!101%`. With 89 fish in C2, and C1 and C3 just the same, it does make the move.

### For the owner to decide
README.md or NOTES.md allows each of these, so they aren't counted as bugs.

1. **Fish that their named tank can't hold go to other tanks, and no shortage is reported.** This is the
   open question in NOTES.md. In examples/working_farm.json, make a plan's only purchase
   `{"first": "2030-08", "fish": 1000, "kg_each": 2, "age_months": 18, "tank": "G3"}`. G3 gets 524 fish,
   and G4, G2 and G1 get the other 476. `years` says "No move is refused". It and `compare` warn that G3
   then outgrows its limit, but only `moves` shows that the batch was split.
   - For refusing the 476: the ticket says that all the fish go to that tank "however empty the others
     are", and SPEC.md says that a move that would overload its destination "is refused and reported as a
     shortage of space". Read alone, those two rule out what the program does.
   - For splitting: an earlier ticket says that "a shortage is reported only when no tank of that stage
     has room". That was written before a purchase could name a tank.

   The reviewer would refuse them, since the farm named the tank to keep the batch together. If the split
   stays, `years` and `compare` should mention it.
2. **A tank that's counted over its limit can be said never to be over it.** In the same file, make the only
   group 700 unchecked fish of 4 kg and 30 months in G1. `years FILE wind-down` begins with G1 at `!112%`,
   and ends with "No tank is ever over its limit", since July's sorting relieves it before the month's end.
   `compare` says that the plan fits the farm.
3. **Old counted females are sold for meat before they can be found ripe.** Make the only group 300 fish
   of 14 kg and 126 months in M1, read as female. All are sold as too old in 2030-07, because a counted
   female is taken not to have ripened yet. At 120 months, they start going to cool in October. A farm
   that counts its oldest stock in a sorting month is told to sell all of it, and forecast no caviar from it.
4. **"Fits the farm" covers only the years in the file.** With `last_year` and `steady_from_year` at 2030,
   the ambitious plan of examples/farm.json "fits the farm", though it's overcrowded from 2032. The only
   hint is "No caviar in these years".

## 2027-01-09, second review, at 7d4ff06
One bug, on farms with no growth spread, and four more gaps for the owner. The code is as it was for
the review above, so that review's bug and gaps still stand.

### What was tried
- Each kind of luck against its formula, with 200,000 fish: deaths, growth and its spread, unclear and wrong
  sex checks, missed eggs, and a counted fish's true sex and first ripening. All agreed.
- 4,000 drawn farms with luck, half of them with figures at the ends of their ranges. None crashed, and the
  three commands agreed on the counts of fish, refusals and crowding. A run was the same with its standing
  orders, tanks and groups written out singly, beside another plan, and with later years added.
- The years 0 and 9999, a run of 434 years, other encodings, null fields, plan names in other scripts or like
  options, a file that's linked or replaced during a run, and output that can't be written. Each worked
  or was plainly refused. The last exits with 101, which README.md doesn't list.
- One core gives the same answer as four. A million runs of a tiny farm take 5 s. Twenty overcrowded years
  with 420 tanks and monthly thinning take 31 s. Growth curves with a point for each day take eight times as long.

### Bugs
**1. Fish drift a few milligrams off their growth curve, and that can turn a verdict.** It was seen only with
`growth_spread_percent` at 0, which is how an owner would check the program by hand.

Input: examples/farm.json, with `growth_spread_percent` 0, `leave_nursery_kg` 1, and 1,300 `fish` in the
steady plan. Run `moves FILE steady --year 2028`, and `compare FILE`.

Right answer: the fish come at 3 months and 0.02 kg, into water with a pace of 1. Both curves pass through
`[3, 0.02]` and `[12, 1]`, and "a fish gains what its curve gains". So they weigh 1 kg at the sorting of
2028-01, and "from this weight, a fish goes to a growing tank". The plan then fits the farm, as the program
itself says when `leave_nursery_kg` is 0.99999.

What it did: it left them in the nursery until 2028-04, at 1.5 kg. It said "steady runs out of space.
Overcrowded in 20 of 20 runs", with a tank at 119%.

They also drift upward. In examples/farm.json, set `growth_spread_percent` to 0, `female_percent` to 100,
deaths to `[[0, 0]]`, the G tanks' water to `[20]` and `sorting_months` to `[7]`. Make the steady plan's only
purchase `{"first": "2027-01", "fish": 1250, "kg_each": 1, "age_months": 12, "tank": "G1"}`. At the end of
June they weigh 2 kg each, which is just G1's limit of 2,500 kg, and NOTES.md says "A tank that's exactly at its
limit isn't overcrowded". `years` shows G1 at `!101%`, and says "Overcrowded: first G1 in 2027-06".

### For the owner to decide
README.md or NOTES.md allows each of these, so they aren't counted as bugs.

1. **Near a farm's capacity, the verdict is luck, and can favor the more crowded plan.** In examples/farm.json,
   the steady plan "runs out of space" with 1,350 fish a year, and "fits the farm" with 1,450. With
   `--runs 400`, the first is overcrowded in 11 runs, and the second in 29. The first verdict rests on seed 8,
   where G3 reaches 104% in 2035, while no other growing tank passes 66% that year. So the choice of the least
   full tank still gives some of the false overcrowding that it was meant to end.
2. **`compare` doesn't show females who are killed without eggs.** In the same file, have four C tanks, at
   9 °C from December to March and 14 °C otherwise. `years FILE steady` harvests 4,759 females, and 1,666 have
   no eggs. `compare` says "steady fits the farm", and gives 3,626 kg of caviar, against 5,735 kg with
   cold tanks. Nothing in it says that a third of the harvest is wasted.
3. **A stocktake in a farm's one sorting month loses that year's caviar.** In examples/working_farm.json, set
   `sorting_months` to `[10]`, and make the only group 400 fish of 10 kg in M1, read as female. Counted in
   2030-05 at 73 months, they give 98.9 kg in 2030. Counted in 2030-10 at 78 months, they give none that year.
   README.md warns of it, but the reports don't, and a sorting is when a farm would count its fish. It comes
   from the same rule as gap 3 above.
4. **On a large farm, `moves` is too splintered to work from.** The steady plan of examples/farm.json has 147
   rows for 2040. With ten times the tanks and the fish, it has 6,156, and 3,259 of them are for a single fish.
