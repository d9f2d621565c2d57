# Notes

## Open questions about the spec
None.

## Rules that must always hold
1. Every fish is in exactly one tank, or is recorded as sold, harvested or dead. One that has left
   never comes back. A counted fish starts in the tank that the stocktake gives it.
2. No move or delivery takes a tank over its limit. Only growth or the stocktake can.
3. A move that's refused leaves the fish where it was, and is reported as a shortage of space. A
   shortage is reported only when no tank of the right stage has room for that fish.
4. Sorting goes only by what the farm has measured, never by a fish's true sex or maturity. It
   knows a counted fish only by the farm's records and checks.
5. No fish is harvested before its cool holding period is over, and only a ripe female gives caviar.
6. The same farm, plan and seed always give the same answer, in every command.
7. A ripe female is never sent to a cooling tank if another with room would have her harvested sooner.
8. A fish in which eggs have been found is never sold as a male.
9. With one seed, every plan starts from the very same counted fish.
10. No bought fish is ever delivered to a cooling tank.
11. Every fish delivered to a tank other than its named one is counted as diverted, and no other fish is.

## Other rules
- **A month** begins with the harvest, then the sorting if one is due, then the deliveries. The fish then
  grow or die. At a sorting, sales come first, then the moves to cooling, maturing and growing tanks, and
  then thinning. Heavier fish go first.
- **Weights** are exact to the milligram, with no tolerance, and the farm weighs its fish on each day that
  it moves any. A tank that's exactly at its limit isn't overcrowded.
- **Crowding** neither slows nor kills fish. The reports show the load that a plan asks of the tanks, and
  the output that it would give if the fish bore that load.
- **Deliveries** come in the file's order, whatever they weigh or name, and no room is kept for a later one.
  Fish that are turned away are never counted as bought or diverted, or delivered later.
- **Thinning** takes a stage's crowded tanks in the file's order, and in every stage, however full it is.
  - While a tank is over its limit, the fish that fit nowhere are passed over. Just those that put it over,
    taking the heaviest first, are shortages, even if lighter fish then leave and bring it within its limit.
  - Within its limit, it's thinned toward the level that the crowded tanks and the emptier ones would
    share. A fish moves only if that evens out her tank and her best one. No second best is tried, so she
    stays, with no shortage, even where a warmer cooling tank would even things out.
- **A refusal** is judged when the fish's turn comes, and stands even if thinning makes room later that
  day. She never goes to another stage instead, but may still be thinned. The next sorting decides afresh,
  so a ripe female needs a new egg check, and can still be sold as too old. "Fish moves refused" counts her
  at each sorting, and twice in a day if she can neither move on nor be thinned.
- **An egg check** doesn't reveal a male, so one that's read as female stays until he's too old. Eggs aren't
  checked again in a cooling tank.
- **A harvest** takes place in any month, and kills the fish.
- **A counted female** has practically no time left to ripen if fewer than one female in a million would
  first ripen later than her development. A group's `cool_months` are taken at the farm's word, even if
  the file's water was warm in them.
- **Ties in the reports** go to the first: the month's first delivery, the lowest seed, and of the counted
  tanks that are fullest, the farm's first. But overcrowding "at worst" compares rounded ratios, so it may
  name either of two tanks of different sizes that are exactly as full.
- **Printing** rounds fullness up, and a fish's weight to the nearest 10 g, so fry under 5 g are 0.00 kg.
- **A farm file** is refused if one of its cooling tanks could never finish the cooling period. Of several
  mistakes, only one is named.
