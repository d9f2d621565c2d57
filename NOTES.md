# Notes

## Open questions about the spec
None.

## Rules that must always hold
1. Every fish is in exactly one tank, or is recorded as sold, harvested or dead. One that has left
   never comes back. A counted fish starts in the tank that the stocktake gives it.
2. No move or delivery takes a tank over its limit. Only growth or the stocktake can.
3. A move that's refused leaves the fish where it was, and is reported as a shortage of space. A
   shortage is reported only when no tank of the right stage has room for that fish.
4. Sorting goes only by what the farm has measured, never by a fish's true sex or maturity. It
   knows a counted fish only by the farm's records and checks.
5. No fish is harvested before its cool holding period is over, and only a ripe female gives caviar.
6. The same farm, plan and seed always give the same answer, in every command.
7. A ripe female is never sent to a cooling tank if another with room would have her harvested sooner.
8. A fish in which eggs have been found is never sold as a male.
9. With one seed, every plan starts from the very same counted fish.
10. No bought fish is ever delivered to a cooling tank.
11. Every fish delivered to a tank other than its named one is counted as diverted, and no other fish is.

## Other rules
- Each month begins with the harvest, then the sorting if one is due, then the deliveries. The fish
  then grow or die, and crowding is measured at the month's end.
- A harvest takes place in any month, and kills the fish. Eggs aren't checked again in a cooling tank.
- A stocktake is a fact, and no move. A tank that it finds over its limit is only called overcrowded if
  it's still over at a month's end. If no tank is, `years` names the fullest that was counted over its
  limit, or the farm's first on an exact tie.
- A counted fish in a cooling tank has all her ripe months ahead, however long she has cooled.
- A counted female is ripe from the stocktake if "practically none" of her ripening times are left:
  fewer than one female in a million would first ripen later than her development.
- A group's `cool_months` are taken at the farm's word, even if the file's water was warm in them.
- A tank's limit goes by what its fish weigh. The farm weighs them exactly on each day that it moves any.
- Crowding neither slows nor kills fish. The reports show the load that a plan asks of the tanks, and
  the output that it would give if the fish bore that load.
- A delivery is a move, to the tank that its purchase names, or else to the nursery. The named tank takes
  what fits, and the rest go to its stage. Fish that fit nowhere in that stage are turned away and
  reported as a shortage. They're never counted as bought or diverted, or delivered later.
- Of a month's diverted deliveries, the first is the first in the file. Of the runs that first divert
  fish in the same month, `compare` names the lowest seed.
- A month's deliveries come in the file's order, whatever their fish weigh, and whether or not they name
  a tank. No room is kept for a later one.
- A fish's first clear sex reading is trusted for life. An egg check never finds eggs that aren't
  there, and doesn't reveal a male, so a male that's read as female stays until he's too old.
- At a sorting, sales come first, then the moves to cooling, maturing and growing tanks, and then
  thinning. Heavier fish go first.
- In every stage, while a tank that's being thinned is over its limit, each of its fish that fits in
  another tank of the stage leaves, heaviest first, however full the stage is, and even if that puts off
  her harvest. Those that fit nowhere are passed over. A stage's tanks take their turns in the file's order.
- A stage's crowded tanks are all thinned toward the level that they and the emptier ones would share.
  From a tank that's within its limit, a fish moves only if that evens the two tanks out.
- Thinning never uses a second-best cooling tank. If a fish's soonest tank has room but wouldn't even
  anything out, she stays, with no shortage, even where a warmer tank would.
- A fish never goes to a tank of another stage for lack of room.
- Room is judged when a fish's turn comes, so a refusal stands even if thinning makes room later that day.
- "Fish moves refused" counts refusals. A fish counts again at each sorting, and twice in a day if it
  can neither move on nor be thinned.
- A refused move is decided afresh at the next sorting. The fish may still be thinned that day. So a
  ripe female who's refused cooling needs a fresh egg check, and can still be sold as too old.
- Thinning reports a shortage only for the fish that put a tank over its limit, taking the heaviest
  first. That stands even if lighter fish then leave, and bring the tank within its limit.
- Limits and sorting weights are exact to the milligram, with no tolerance. A tank that's exactly at its
  limit isn't overcrowded. Fullness is printed rounded up.
- A fish's weight is printed to the nearest 10 g, so fry under 5 g are listed as 0.00 kg.
- A file is refused if one of its cooling tanks could never finish the cooling period.
