# Notes

## Open questions about the spec
- **Is halting the same as marking time?** The spec names both. They're two orders here: a unit
  that marks time keeps stamping to the drum, and one that halts stands quite still.
- **What about a unit that's half on the bank?** The bank carries the part that stands on it, and
  the pontoons carry all the rest.
- **What are "tight ranks"?** Taken to be the gap between each unit and the one ahead, since that's
  what pulls against keeping heavy loads apart.
- **Does a boot count again if it's dipped again?** No. The card counts boots, and not dips.

## Rules that must always hold
1. All of a unit's weight is carried by what's beneath it. None is lost at a joint, and none lands
   on a pontoon that the unit isn't over.
2. No unit ever passes or walks into another, and a unit with room ahead does as it's told.
3. A boot gets wet when, and only when, I can see the deck under it drawn below the waterline.
4. Marching in step builds a ripple that travels along the deck, and breaking step lets it die.
5. The card is the judges' marks less the wet boots, and standing about never earns a mark.
6. Every parade can be brought over dry for the top prize, and none by just watching.
