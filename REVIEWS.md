# Reviews

## 2027-01-09, at ac6f9c4
One small bug, and four gaps for the owner to decide. The first gap matters more than the bug.

### What was tried
- A separate model, written from the rules in README.md and NOTES.md after reading the code, on 2,000
  drawn farms without luck. They had stocktakes, named and full tanks, ties, seasonal cooling water, and
  checks that always or never fail. `moves`, and the yearly tables of `years`, agreed on every farm.
- Luck: the number of males sold over 600 seeds has the right mean and spread. A plan's feed and
  steadiness in `compare` match 20 runs of `years`.
- Near misses of a tank's name, odd plan names, numbers and months, a repeated field, a file that's
  empty, cut short, doubled or piped in, and the ends of `--seed`. Each was read or plainly refused.
- Size: 100,000 stocktake groups, 20,000 purchases or 10,000 tanks take about 2 s or less. A million
  fish a year for ten years take 106 s and 1.1 GB, or with 1,400 tanks 179 s and 1.5 GB, as README.md says.

### Bugs
**1. An overloaded cooling tank keeps a lighter fish that would fit elsewhere** (minor, since the run
reports overcrowding and a shortage either way).

Input: examples/working_farm.json, with the `count` of the C tanks set to 3, and these as the
stocktake's only groups. Run `moves FILE wind-down`.

    {"tank": "C1", "fish": 1,   "kg_each": 14, "age_months": 78, "read_as": "female"},
    {"tank": "C1", "fish": 155, "kg_each": 8,  "age_months": 78, "read_as": "female"},
    {"tank": "C2", "fish": 100, "kg_each": 14, "age_months": 78, "read_as": "female"},
    {"tank": "C3", "fish": 124, "kg_each": 10, "age_months": 78, "read_as": "female"}

Right answer: C1 is 4 kg over its limit of 1,250, and C3 has 10 kg of room. So in 2030-07 the 14 kg fish
is refused, and one of 8 kg is thinned from C1 to C3. NOTES.md says: "If an overloaded cooling tank's
heaviest fish fits nowhere, she's a shortage, and lighter fish leave until the tank is within its limit".

What it did: it refused the 14 kg fish and moved none. C3's room went unused, and `years` shows C1 at
`!101%`. With 89 fish in C2, and C1 and C3 just the same, it does make the move.

### For the owner to decide
README.md or NOTES.md allows each of these, so they aren't counted as bugs.

1. **Fish that their named tank can't hold go to other tanks, and no shortage is reported.** This is the
   open question in NOTES.md. In examples/working_farm.json, make a plan's only purchase
   `{"first": "2030-08", "fish": 1000, "kg_each": 2, "age_months": 18, "tank": "G3"}`. G3 gets 524 fish,
   and G4, G2 and G1 get the other 476. `years` says "No move is refused". It and `compare` warn that G3
   then outgrows its limit, but only `moves` shows that the batch was split.
   - For refusing the 476: the ticket says that all the fish go to that tank "however empty the others
     are", and SPEC.md says that a move that would overload its destination "is refused and reported as a
     shortage of space". Read alone, those two rule out what the program does.
   - For splitting: an earlier ticket says that "a shortage is reported only when no tank of that stage
     has room". That was written before a purchase could name a tank.

   The reviewer would refuse them, since the farm named the tank to keep the batch together. If the split
   stays, `years` and `compare` should mention it.
2. **A tank that's counted over its limit can be said never to be over it.** In the same file, make the only
   group 700 unchecked fish of 4 kg and 30 months in G1. `years FILE wind-down` begins with G1 at `!112%`,
   and ends with "No tank is ever over its limit", since July's sorting relieves it before the month's end.
   `compare` says that the plan fits the farm.
3. **Old counted females are sold for meat before they can be found ripe.** Make the only group 300 fish
   of 14 kg and 126 months in M1, read as female. All are sold as too old in 2030-07, because a counted
   female is taken not to have ripened yet. At 120 months, they start going to cool in October. A farm
   that counts its oldest stock in a sorting month is told to sell all of it, and forecast no caviar from it.
4. **"Fits the farm" covers only the years in the file.** With `last_year` and `steady_from_year` at 2030,
   the ambitious plan of examples/farm.json "fits the farm", though it's overcrowded from 2032. The only
   hint is "No caviar in these years".
