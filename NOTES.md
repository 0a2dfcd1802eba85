# Notes

## Open questions about the spec
- **Is halting the same as marking time?** The spec names both. They're two orders here: a unit
  that marks time keeps stamping to the drum, and one that halts stands quite still.
- **What about a unit that's half on the bank?** The bank carries the part that stands on it, and
  the pontoons carry all the rest.
- **What are "tight ranks"?** Taken to be the gap between each unit and the one ahead, since that's
  what pulls against keeping heavy loads apart.
- **Does a boot count again if it's dipped again?** No. The card counts boots, and not dips.
- **May a unit stamp harder than it weighs?** Hurrying dancers do, with 975 kg against 700, so at
  the top of a stride they pull the deck up. It averages out to their weight. Capping the stamp at
  the weight would be truer, and would make a hurry's worst ripple 15% to 19% smaller.
- **Should the loads that are shown add up exactly?** Each is rounded to 0.1 t by itself, so a
  5.4 t float can read 1.4, 2.3 and 1.8. Making them add up would leave each figure less accurate.

## Rules that must always hold
1. All of a unit's weight is carried by what's beneath it. None is lost at a joint, and none lands
   on a pontoon that the unit isn't over.
2. No unit ever passes or walks into another, and a unit with room ahead does as it's told.
3. A boot gets wet when, and only when, I can see the deck under it drawn below the waterline.
4. Marching in step builds a ripple that travels along the deck, and breaking step lets it die.
5. The card is the judges' marks less the wet boots, and standing about never earns a mark.
6. Every parade can be brought over dry for the top prize, and none by just watching.

## Other rules
- A unit that catches up with the one ahead is held a metre behind it, and its feet keep going.
  Its panel says "held up" only while that keeps it from the pace of its order.
- A unit that has crossed marches on and takes no orders. If it was picked, the next one is.
- Marks are earned for each stretch of the bridge that a unit's front covers.
- A gap of up to 3 m earns full marks for tight ranks, and each 10 cm more, or part of that, takes
  off 1%. The leader isn't judged on its gap.
- Standing with any part of a unit on the bridge costs marching marks: a halt costs half of what
  marching would earn in that time, and marking time or being held to a standstill costs 15%. Being
  slowed is free, and so is waiting on the near bank.
- The marching mark never shows less than 0, but standing goes on costing, and what's owed comes out
  of the marks that are earned later.
- The card comes when the last unit's rear reaches the far bank.
- One warning shows at a time: water on the deck, else a float within 8 m of a float just ahead of
  it that's on the bridge, else a strong ripple. That one stays until the ripple has died down,
  even if everyone has broken step.
- A whole rank gets wet together: 12 boots in a band, 10 in a float's crew and 8 among dancers.
- The score can be below 0.
- The two end pontoons are four times as buoyant as the rest, so the deck meets the banks gently.
- Nothing is random, so the same orders at the same moments give the same card.
- The game waits while the window is smaller than 80 by 24.
- Best scores last until the program ends. Nothing is saved.
