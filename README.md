# Sturgeon Years to Harvest

This command tells an indoor sturgeon farm whether a plan for buying young fish will overcrowd its
tanks, years before the plan yields caviar. You describe the farm and its plans in a JSON file. The
program then grows each fish, a month at a time, through feeding, sorting and tank moves.

## Running it
From the project's top folder, build the program and compare the example farm's three plans:

    stet build
    tmp/main compare examples/farm.json

Growth and checks involve luck, so **compare** runs each plan 20 times (`--runs`). It prints tables of
feed, crowding and steadiness of yearly caviar, and ends with a verdict on each plan:

    steady fits the farm through 2046, in 20 of 20 runs.
      First caviar in 2032-03 at the earliest.
    ambitious runs out of space.
      Overcrowded in 20 of 20 runs, from as early as 2032-03 (tank G1, seed 18).
      Moves refused in 20 of 20 runs, from as early as 2033-10 (maturing tanks, seed 1).
      First caviar in 2032-03 at the earliest.
    big-batches runs out of space.
      Overcrowded in 20 of 20 runs, from as early as 2027-09 (tank N1, seed 1).
      First caviar in 2032-03 at the earliest.

In its tables, variation is the standard deviation of the yearly caviar over its mean, so lower is
steadier. A seed stands for one run of luck, and gives the same run in every command. So you can look
into a run that a verdict names:

    tmp/main years examples/farm.json ambitious --seed 18
    tmp/main moves examples/farm.json ambitious --seed 18 --year 2032

**years** shows where the fish went, the output, how full each tank got, and which stages were short of
space. **moves** lists the deliveries, moves, sales and harvests, and each move that was refused.

The exit code is 0 whatever the verdict. It's 1 for a mistake in the farm file, 2 for a wrong command
line or a file that can't be read, and 101 for output that can't be written.

## Limits
- **A verdict covers only what was tried.** Years after `last_year` aren't judged, so the ambitious plan
  fits too if the years end in 2030. Rare trouble can miss every run, so a plan that's near the farm's
  limit needs more `--runs`.
- **Count your fish after a sorting, with the ripe ones in cooling tanks.** In a
  [stocktake](#starting-from-the-fish-that-you-have), a female outside a cooling tank is taken not to have
  been ripe. So a sorting in the stocktake's month sells nearly all who have reached the give-up age, and
  a count in a farm's only sorting month loses that year's caviar.
- **Only `years` shows the females who are harvested without eggs,** under "No eggs". They can be a third
  of the harvest if cooling works only in winter.
- **On a large farm, `moves` splits into thousands of small rows a year.**
- **Large farms take time and memory.** Ten years of buying a million fish a year take a minute or two and
  1 GB for each run, or with over a thousand tanks, twice as long and 1.5 GB. A stocktake takes about
  260 MB for each million fish in each run, so memory runs out long before a group's limit of a billion.
- **The model hasn't been compared with a real farm.**

## The farm file
Start from [examples/farm.json](examples/farm.json). Its figures are made up, loosely after Siberian
sturgeon, so put in your own. A curve is a list of `[x, y]` points. It's straight between them and
level beyond its ends.

| Field | Meaning |
|-|-|
| `first_year`, `last_year` | The years to run. Without a `stocktake`, the farm starts empty in January. |
| `steady_from_year` | Steadiness is judged from this year on, to leave out the years of building up. |
| `tanks` | Groups of `count` like tanks (1 by default), with at least one of each `stage`: `nursery`, `growing`, `maturing` and `cooling`. A tank's limit is `cubic_meters` times `max_kg_per_cubic_meter`. `water_celsius` has one temperature, or 12 from January on. |
| `plans` | Each has a `name` and `purchases`: so many `fish` of `kg_each` and `age_months`, in the month `first`. With `every_months` it repeats, until `last` if that's given. A `first` before `first_year` or after `last_year` is a mistake in the file, but `last` may lie beyond. The fish go to the nursery, unless the purchase [names a `tank`](#buying-fish-for-one-tank). |
| `stocktake` | Optional: the fish that the farm has today, as described below. |
| **`species`** | |
| `female_percent` | The share of females (50 by default). |
| `pace_by_celsius` | How many months of development a fish gains in a month at each temperature. The species' curves by month and its `eggs` count months of development. |
| `female_kg_by_month`, `male_kg_by_month` | The growth curves. A fish gains what its curve gains, on top of the weight that it came with. With no spread, it weighs just that, to the nearest milligram, however many months have passed. |
| `growth_spread_percent` | The standard deviation of growth from fish to fish, for life, and again from month to month. |
| `feed_per_kg_gained_by_kg`, `monthly_upkeep_feed_percent` | Feed for growth, by body weight, and feed to stay alive, as a share of body weight in each month of development. |
| `yearly_death_percent_by_kg` | Deaths, by body weight. |
| `eggs` | A female is first ripe at about `ripe_at_months`, give or take `ripening_spread_percent`. She stays so for `stay_ripe_months`, then loses her eggs until `ripe_again_after_months` later. When ripe, she gives `caviar_percent` of her weight. |
| **`checks`** | |
| `sex_unclear_percent`, `sex_wrong_percent` | Sex checks that give no answer, and answers that are wrong. |
| `ripe_missed_percent` | Egg checks that miss a ripe female. |
| **`rules`** | |
| `sorting_months` | The months, from 1 to 12, in which every fish is weighed and sorted. |
| `leave_nursery_kg` | From this weight, a fish goes to a growing tank. |
| `check_sex_from_kg`, `sell_males_from_kg` | From the first weight, a fish is checked at each sorting until there's an answer. One that's read as female goes to a maturing tank. One that's read as male is sold at the second weight. |
| `check_eggs_from_months`, `give_up_at_months` | From the first age, a fish that wasn't read as male is checked at each sorting, and goes to a cooling tank if it's found ripe. From the second, any fish that isn't cooling or found ripe is sold. Finding eggs counts as a clear female reading. |
| `thin_above_percent` | At a sorting, a tank that's fuller than this gives its heaviest fish to the emptier tanks of its stage. While it's over its limit, each fish that fits in another of them leaves, heaviest first. |
| `cooling_months`, `cooling_max_celsius` | A fish is harvested after this many months in a row in a cooling tank that's no warmer than this. |

## Buying fish for one tank
    {"first": "2030-08", "fish": 1000, "kg_each": 2, "age_months": 18, "tank": "G3"}

A purchase's optional `tank` names one nursery, growing or maturing tank, such as `G1` but not its group
`G`. Any other name is a mistake in the file. Each of its deliveries goes there, however empty the others are.

**A delivery never overloads a tank, even one that it names.** That tank takes as many fish as fit, and
the rest go to the other tanks of its stage, as **moves** shows. Those that fit in none are turned away,
as a shortage of that stage's space.

A fish that's delivered to another tank than the one named is **diverted**. That's no shortage, so the
plan can still fit. **years** ends with the run's total and the first such delivery, and **compare** adds
a line to the verdict. If the purchase above is a plan's only one in examples/working_farm.json, they say:

    Diverted for lack of room: 476 fish, first from G3 in 2030-08.
      Deliveries diverted in 20 of 20 runs, from as early as 2030-08 (tank G3, seed 1).

The name only counts on arrival, which is after the month's sorting. The fish arrive unchecked, even in
a maturing tank, and their development is their age. From the next sorting on, they're checked, sold,
moved and thinned like the other fish in their tank.

## Starting from the fish that you have
    "stocktake": {"month": "2030-07", "groups": [
      {"tank": "M2", "fish": 240, "kg_each": 8.5, "age_months": 63, "read_as": "female"}]}

The run begins with that `month`, which has to be in `first_year`, with these fish in their tanks.
That month's harvest, sorting and deliveries follow as usual. Counted fish are never refused, even in a
tank that's over its limit. **years** lists them first, but not as "Bought", and **moves** shows no arrival.
[examples/working_farm.json](examples/working_farm.json) is the example farm with fish in it.

Crowding is judged at each month's end. So if a tank that's counted over its limit is relieved within
the month, **compare** can say that the plan fits. If no tank ends a month over, **years** says:

    No tank ends a month over its limit, though the stocktake finds G2 at 112%.

| A group's field | Meaning |
|-|-|
| `tank` | One tank's name, such as `M2`. Groups may share a tank. |
| `fish`, `kg_each`, `age_months` | As in a purchase. |
| `read_as` | `female`, `male` or `unchecked`. In a cooling tank, it has to be `female`. |
| `development_months` | Optional, from 0 to 1200. By default it's the age times the mean of the tank's twelve monthly paces, or in a cooling tank just the age. |
| `cool_months` | The unbroken cool months so far, from 0 (the default) to 1200, and above 0 only in a cooling tank. Fish that have finished the period are harvested in the first month. |

No purchase may begin before the stocktake. Unless that's in January, `steady_from_year` has to be
after `first_year`, since a part year would look lean.

**Counted fish's sex, development and ripening are estimates,** and so is the caviar that they give.
- A reading is kept for life, but may be wrong. True sex is drawn from the reading, `female_percent`
  and `sex_wrong_percent`. At 80% female and 10% wrong, 4 in 13 of those read as male are female. A
  reading that those figures rule out is taken as true. Unchecked fish go by `female_percent` alone.
- The default development supposes that a fish has always lived in water like its tank's, or for a
  cooling fish, at a pace of 1. If it hasn't, give `development_months`.
- Outside cooling tanks, a female's first ripening is drawn among the times that she hasn't passed. If
  practically no time is left, she's ripe from the stocktake.
- Fish in a cooling tank are truly female, and their ripe months begin at the stocktake.

## Which tank a fish goes to
In deliveries, moves and thinning alike, a fish goes to the tank of its stage, among those with room,
that would be least full with it. An exact tie goes to the first in the file. So sizes are mixed.
A tank that a purchase names is filled first.

Among cooling tanks with room, a ripe female goes to the one where she'd be harvested soonest if she
were left there, by the file's temperatures. This month counts, and so do the unbroken cool months that
she already has. Fullness only settles a tie. If only a warm tank has room, she goes there, and that's
no shortage. Thinning puts off her harvest only if her tank is over its limit, and no fish is moved
just to reach colder water.

The choice doesn't foresee growth, so a tank can outgrow its limit even while another has room. That's
what the reports call overcrowding. [NOTES.md](NOTES.md) has the finer rules.

## What's proved and what's tested
`stet prove` proves the rules below for every farm, plan and seed, at a run's start and in each of its
months. `stet test --scripts` runs the tests, which try chosen and drawn cases.

All the proofs rest on three things that are only tested: that each tank gets the name, stage, limit and
water that the file gives it, that a run never crashes, and that the reports rightly add up and print the
log, which is the run's list of what happened.

### Fish
It's proved that:
- Each fish is in exactly one tank, or is sold, harvested or dead, and is counted once. One that has left
  never changes.
- A run grows, checks and harvests just the fish that are in tanks, and overlooks none.
- A run starts with just the counted fish, each with its group's tank, weight, age, reading and cool
  months. With one seed, they're the very same fish in every plan.

Growth, feed, deaths and ripening are only tested. So are a bought fish's age and development, and the
estimates of a counted fish's sex, development and ripening.

### Space
It's proved that:
- A tank's load is the weight of exactly its fish, and no move or delivery takes it over its limit.
- A fish is refused only if no tank of that stage has room when its turn comes. It then stays where it was,
  or isn't delivered.
- The log counts just the fish that each stage refused. The search for trouble finds just those
  shortages, and just the tanks that ended a month over their limits.
- If a tank is still over its limit as its thinning ends, no fish that thinning left there then fits in
  another tank of its stage.

The choice of the least full tank is only tested. So is which tanks and fish are thinned, and in what order.

### Deliveries
It's proved that:
- A fish is delivered to its named tank's stage, or without a name to the nursery, and never to a cooling tank.
- It misses its named tank only if there's no room there. The log counts just those fish as diverted, with
  the tank that was named.
- In an accepted file, each tank that a purchase names exists, and isn't a cooling tank.
- In an accepted file, no purchase begins before `first_year` or the stocktake, or after `last_year`. The
  stocktake is in `first_year`, and a part year is never among the steady years.

It's only tested that deliveries come when they're due, after the sorting and in the file's order, each with
its own purchase's tank and weight. The rest of reading a file, and accepting a sound one, is only tested too.

### Sorting
It's proved that:
- Sorting knows only the tanks' loads, and each fish's tank, weight, age, cool months and check results.
- Just the checks that are due are made, once each, with the farm's own error rates. A first clear sex
  reading is kept for life, and an egg check never finds eggs that aren't there.
- A fish is sold only if it's read as male or too old, and never if it's cooling or was found ripe that
  day. One in which eggs were ever found is never sold as a male.
- A fish is sent to cool exactly when it's found ripe and isn't cooling already. None is sent back a stage.
- Each decision is carried out, unless the stage that the fish is bound for has a shortage.

Only tests cover how often the checks err, that males and old fish do get sold, and which fish go on to
growing and maturing tanks.

### Cooling and harvest
It's proved that:
- A ripe female is never sent to a cooling tank if another with room has a shorter forecast wait. From a
  tank that's within its limit, she's never thinned into a longer one.
- A month harvests exactly the fish that have finished the cooling period. Each month in a cooling tank
  that's cool enough counts toward it, and any other month starts it again.
- At harvest, exactly the ripe females give caviar, each her share of her weight.

Only tests cover that the forecast matches her real wait, the formula for ripeness, and adding up the caviar.

### The run as a whole
The compiler checks that only src/fish.stet can call the code that knows a fish's true sex and maturity,
and that a run asks for caviar only at harvest. A run can't use the clock, files or any luck but its seed's.

The program checks as it runs that a fish that has left is never moved, grown or removed again, and that
none is moved to the tank that it's in. Either would stop it.

It's only tested that a run takes its months in order from the right one, and that every command follows
its seed. The log's deliveries, sales, harvests and weights, including the kilograms refused, are only tested too.
