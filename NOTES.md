# Notes

## Open questions about the spec
- **Does a tank's limit go by what its fish weigh, or by what the farm thinks they weigh?** By what
  they weigh. The farm weighs the fish, exactly, on each day that it moves any, so the two agree.
- **Is a delivery a move?** Yes. Young fish that don't fit are turned away, are reported as a
  shortage of space, and are never counted as bought.
- **Does crowding harm the fish?** The spec gives no figures for that, so here it neither slows nor
  kills them. The reports show the load that a plan asks of the tanks.
- **Are there fish on the farm already?** The spec lists only purchases, so the farm starts empty.
  A working farm can start from an earlier year, and list its past purchases.

## Rules that must always hold
1. Every fish is in exactly one tank, or is recorded as sold, harvested or dead. One that has left
   never comes back.
2. No move or delivery takes a tank over its limit. Only growth can.
3. A move that's refused leaves the fish where it was, and is reported as a shortage of space. A
   shortage is reported only when no tank of the right stage has room for that fish.
4. Sorting goes only by what the farm has measured, never by a fish's true sex or maturity.
5. No fish is harvested before its cool holding period is over, and only a ripe female gives caviar.
6. The same farm, plan and seed always give the same answer, in every command.
