# Sturgeon Years to Harvest

Grows each sturgeon of an indoor farm, a month at a time, through feeding, sorting and tank moves.
It shows whether a stocking plan will overcrowd the farm, years before the plan yields caviar.

Build it with `stet build`, which writes tmp/main. Then:

    tmp/main compare examples/farm.json
    tmp/main years examples/farm.json ambitious --seed 18
    tmp/main moves examples/farm.json ambitious --year 2034

- **compare** tries each plan 20 times (`--runs`), and sets the plans side by side by feed, crowding
  and steadiness of yearly caviar. Variation is the standard deviation of the yearly output over its
  mean, so lower is steadier. It ends with a verdict on each plan:

      steady fits the farm through 2046, in 20 of 20 runs.
        First caviar in 2032-03 at the earliest.
      ambitious runs out of space.
        Overcrowded in 20 of 20 runs, from as early as 2032-03 (tank G1, seed 18).
        Moves refused in 20 of 20 runs, from as early as 2033-10 (maturing tanks, seed 1).
        First caviar in 2032-03 at the earliest.

  **A verdict covers only what was tried.** Years after `last_year` aren't judged, so the ambitious plan
  fits too if the years end in 2030. Rare trouble can miss every run, so a plan that's near the farm's
  limit needs more `--runs`.
- **years** shows one run: where the fish went, the output, how full each tank got, and which stages
  were short of space. "No eggs" counts the harvested females who had lost theirs.
- **moves** lists that run's deliveries, moves, sales and harvests, and each move that was refused.

[examples/working_farm.json](examples/working_farm.json) is the same farm with fish in it. It starts
from a [stocktake](#starting-from-the-fish-that-you-have), and fits its next purchases beside them.

A seed stands for one run of luck, and gives the same run in every command. The exit code is 0
whatever the verdict, 1 for a mistake in the farm file, and 2 for a wrong command line or a file that
can't be read. Ten years of a farm that buys a million fish a year take a minute or two and 1 GB for
each run. With over a thousand tanks, that time doubles, and a run takes 1.5 GB. A stocktake takes about
260 MB for each million fish in each run, so memory runs out long before a group's limit of a billion.

## The farm file
Start from [examples/farm.json](examples/farm.json). Its figures are made up, loosely after Siberian
sturgeon, so put in your own. A curve is a list of `[x, y]` points. It's straight between them and
level beyond its ends.

| Field | Meaning |
|-|-|
| `first_year`, `last_year` | The years to run. Without a `stocktake`, the farm starts empty in January. |
| `steady_from_year` | Steadiness is judged from this year on, to leave out the years of building up. |
| `tanks` | Groups of `count` like tanks (1 by default), with at least one of each `stage`: `nursery`, `growing`, `maturing` and `cooling`. A tank's limit is `cubic_meters` times `max_kg_per_cubic_meter`. `water_celsius` has one temperature, or 12 from January on. |
| `plans` | Each has a `name` and `purchases`: so many `fish` of `kg_each` and `age_months`, in the month `first`. With `every_months` it repeats, until `last` if that's given. A `first` before `first_year` or after `last_year` is a mistake in the file, but `last` may lie beyond. The fish go to the nursery, unless the purchase [names a `tank`](#buying-fish-for-one-tank). |
| `stocktake` | Optional: the fish that the farm has today, as described below. |
| **`species`** | |
| `female_percent` | The share of females (50 by default). |
| `pace_by_celsius` | How many months of development a fish gains in a month at each temperature. The species' curves by month and its `eggs` count months of development. |
| `female_kg_by_month`, `male_kg_by_month` | The growth curves. A fish gains what its curve gains, on top of the weight that it came with. With no spread, it weighs just that, to the nearest milligram, however many months have passed. |
| `growth_spread_percent` | The standard deviation of growth from fish to fish, for life, and again from month to month. |
| `feed_per_kg_gained_by_kg`, `monthly_upkeep_feed_percent` | Feed for growth, by body weight, and feed to stay alive, as a share of body weight in each month of development. |
| `yearly_death_percent_by_kg` | Deaths, by body weight. |
| `eggs` | A female is first ripe at about `ripe_at_months`, give or take `ripening_spread_percent`. She stays so for `stay_ripe_months`, then loses her eggs until `ripe_again_after_months` later. When ripe, she gives `caviar_percent` of her weight. |
| **`checks`** | |
| `sex_unclear_percent`, `sex_wrong_percent` | Sex checks that give no answer, and answers that are wrong. |
| `ripe_missed_percent` | Egg checks that miss a ripe female. |
| **`rules`** | |
| `sorting_months` | The months, from 1 to 12, in which every fish is weighed and sorted. |
| `leave_nursery_kg` | From this weight, a fish goes to a growing tank. |
| `check_sex_from_kg`, `sell_males_from_kg` | From the first weight, a fish is checked at each sorting until there's an answer. One that's read as female goes to a maturing tank. One that's read as male is sold at the second weight. |
| `check_eggs_from_months`, `give_up_at_months` | From the first age, a fish that wasn't read as male is checked at each sorting, and goes to a cooling tank if it's found ripe. From the second, any fish that isn't cooling or found ripe is sold. Finding eggs counts as a clear female reading. |
| `thin_above_percent` | At a sorting, a tank that's fuller than this gives its heaviest fish to the emptier tanks of its stage. While it's over its limit, each fish that fits in another of them leaves, heaviest first. |
| `cooling_months`, `cooling_max_celsius` | A fish is harvested after this many months in a row in a cooling tank that's no warmer than this. |

## Buying fish for one tank
    {"first": "2027-04", "fish": 1000, "kg_each": 2, "age_months": 18, "tank": "G2"}

A purchase's optional `tank` is the name of one nursery, growing or maturing tank. Its fish are
delivered there, however empty the others are, and so is each delivery of a standing order. A cooling
tank, or a name that no tank has, is a mistake in the file. `G` is one where the tanks are `G1` and `G2`.

**A delivery never overloads a tank, even one that it names.** That tank takes as many fish as fit, and
the rest go to the other tanks of its stage, as **moves** shows. Those that fit in none are turned away,
as a shortage of that stage's space.

A fish that's delivered to another tank than the one named is **diverted**. That's no shortage, so the
plan can still fit. **years** ends with the run's total and the first such delivery, and **compare** adds
a line to the verdict:

    Diverted for lack of room: 476 fish, first from G3 in 2030-08.
      Deliveries diverted in 20 of 20 runs, from as early as 2030-08 (tank G3, seed 1).

The name only counts on arrival, which is after the month's sorting. The fish arrive unchecked, even in
a maturing tank, and their development is their age. From the next sorting on, they're checked, sold,
moved and thinned like the other fish in their tank.

## Starting from the fish that you have
    "stocktake": {"month": "2030-07", "groups": [
      {"tank": "M2", "fish": 240, "kg_each": 8.5, "age_months": 63, "read_as": "female"}]}

The run begins with that `month`, which has to be in `first_year`, with these fish in their tanks.
That month's harvest, sorting and deliveries follow as usual. With one seed, every plan starts from
the very same fish. They're never refused, even in a tank that's over its limit. **years** lists them
first, tank by tank. They aren't "Bought", and **moves** shows no arrival for them.

Crowding is judged at each month's end. So if a tank that's counted over its limit is relieved within
the month, **compare** can say that the plan fits. If no tank ends a month over, **years** says:

    No tank ends a month over its limit, though the stocktake finds G2 at 112%.

| A group's field | Meaning |
|-|-|
| `tank` | One tank's name, such as `M2`. Groups may share a tank. |
| `fish`, `kg_each`, `age_months` | As in a purchase. |
| `read_as` | `female`, `male` or `unchecked`. In a cooling tank, it has to be `female`. |
| `development_months` | Optional, from 0 to 1200. By default it's the age times the mean of the tank's twelve monthly paces, or in a cooling tank just the age. |
| `cool_months` | The unbroken cool months so far, from 0 (the default) to 1200, and above 0 only in a cooling tank. Fish that have finished the period are harvested in the first month. |

No purchase may begin before the stocktake. Unless that's in January, `steady_from_year` has to be
after `first_year`, since a part year would look lean.

**Counted fish's sex, development and ripening are estimates,** and so is the caviar that they give.
- A reading is kept for life, but may be wrong. True sex is drawn from the reading, `female_percent`
  and `sex_wrong_percent`. At 80% female and 10% wrong, 4 in 13 of those read as male are female. A
  reading that those figures rule out is taken as true. Unchecked fish go by `female_percent` alone.
- The default development supposes that a fish has always lived in water like its tank's, or for a
  cooling fish, at a pace of 1. If it hasn't, give `development_months`.
- Outside cooling tanks, a female hasn't been ripe before. Her first ripening is drawn among the times
  that she hasn't passed, so a sorting in the stocktake's own month finds hardly any ripe. If
  practically no time is left, she's ripe from the stocktake.
- Fish in a cooling tank are truly female, and their ripe months begin at the stocktake.

## Which tank a fish goes to
In deliveries, moves and thinning alike, a fish goes to the tank of its stage, among those with room,
that would be least full with it. An exact tie goes to the first in the file. So sizes are mixed.
A purchase that names a tank fills that one first.

Among cooling tanks with room, a ripe female goes to the one where she'd be harvested soonest if she
were left there, by the file's temperatures. This month counts, and so do the unbroken cool months that
she already has. Fullness only settles a tie. If only a warm tank has room, she goes there, and that's
no shortage. Thinning puts off her harvest only if her tank is over its limit, and no fish is moved
just to reach colder water.

The choice goes by today's weights, and doesn't foresee growth. No move may overload a tank, but fish
keep growing, so a tank can still outgrow its limit, even while another has room. That's what the
reports call overcrowding. [NOTES.md](NOTES.md) has the finer rules.

## What's proved and what's tested
The proofs hold for every farm, plan and seed, and cover a run's start and each of its months. Three
things that they all rest on are only tested:
- that each tank gets the name, stage, limit and water that the farm file gives it
- that a run never crashes, since the proofs are about runs that finish
- that the reports rightly gather and print each month's log, which is the run's list of what happened.

**Proved**
- **Every fish is accounted for.** Each is in exactly one tank, or is sold, harvested or dead, and is
  counted once. One that has left never changes. A run grows, checks and harvests only the fish that are
  in tanks, and overlooks none of them.
- **A run starts with just the counted fish.** Each is in its group's tank, with its group's weight, age,
  reading and cool months. With one seed, it's the very same fish in every plan. The estimates of its
  sex, development and ripening are only tested.
- **Only growth or the stocktake overloads a tank.** A tank's load is the weight of exactly the fish in
  it, and no move or delivery takes that over the tank's limit.
- **Every shortage is real.** A move or a delivery is refused only if no tank of that stage has room
  for the fish when its turn comes.
- **Every shortage is logged.** A refused move leaves the fish where it was. For each stage, a month's
  log counts exactly the fish that were refused or turned away. The search for trouble in a log finds just
  those shortages, and just the tanks that ended the month over their limits. The kilograms refused, and
  the months in which a purchase is due, are only tested.
- **A delivery fills its named tank first.** A fish misses that tank only if there's no room for it there,
  and is never delivered to another stage. Without a name, it's delivered to the nursery. That each
  delivery is given its own purchase's tank and weight is only tested. So is the order of a month's
  deliveries: after its sorting, and as in the file.
- **Just the fish that miss their named tank are diverted.** A month's log counts each fish that's
  delivered to another tank than its purchase names, with the tank that was named, and counts no other.
  Adding those up for the reports is only tested.
- **No bought fish is delivered to a cooling tank.** A file is accepted only if each tank that its
  purchases name exists and isn't a cooling tank, and no run of its plans delivers to one.
- **Sorting goes by what was measured.** Of the fish, it knows only the tanks' loads, and each one's tank,
  weight, age, cool months and check results. Each check that's due is made once, with the farm's own error
  rates, and no other is made. A first clear sex reading is kept for life, and an egg check never finds
  eggs that aren't there. How often the checks err is only tested.
- **A fish in which eggs were found is never sold as a male.** Eggs give her a female reading, which
  she keeps, and only a fish that's read as male is sold as one.
- **A sorting carries out what it decides.** Each fish is sold, stays in its stage or moves on as decided,
  unless the stage that it's bound for has a shortage. A fish is sent to cool exactly when it's found ripe
  that day and isn't cooling already. None is sent back a stage. A fish is sold only if it's read as male or
  too old, and never if it's cooling or was found ripe that day. The other decisions are only tested: that
  males and old fish do get sold, which fish go on to growing and maturing tanks, which are thinned, and
  that each goes to the least full tank.
- **Thinning uses the room that there is.** If a tank is still over its limit when its thinning ends, none
  of the fish that thinning left there fits in another tank of its stage at that moment. That each overloaded
  tank is thinned, with all its remaining fish to choose from and heaviest first, is only tested.
- **A ripe female goes where her forecast wait is shortest.** She's never sent to a cooling tank if
  another with room has a shorter wait. From a tank that's within its limit, she's never thinned into
  one with a longer wait. That the forecast matches the wait that she then has is only tested.
- **A harvest waits for the cooling period.** A month harvests exactly the fish that have finished it.
  Each month in a cooling tank that's cool enough counts toward the period, and any other month starts it
  again.
- **At harvest, exactly the ripe females give caviar,** each her share of her weight. So a male gives none,
  and nor does a female who hasn't ripened or whose eggs were absorbed. The formula for when she's ripe is
  only tested, and so is adding up the caviar.
- **No purchase begins outside the run.** In an accepted file, none begins before `first_year` or the
  stocktake, or after `last_year`. The stocktake is in `first_year`, and a part year is never among the
  steady years. That a sound file is accepted, and that a stocktake group's mistakes are refused, is only
  tested.

**Checked by the compiler:** only src/fish.stet can call the code that knows a fish's true sex and
maturity, and a run asks for its caviar only at harvest. A run can't use the clock, files or any luck
but its seed's.

**Checked as the program runs:** a fish that has left is never moved, grown or removed again, and no
fish is moved to the tank that it's in. Either would stop the program.

**Only tested,** besides the above: growth to the milligram, feed, deaths and ripening; a bought fish's age and development;
that a run takes its months in order, from the right one; that every command follows its seed; what the log
says of deliveries, sales, harvests and weights; and the rest of reading the farm file. The model hasn't
been compared with a real farm.
