# Notes

All times are the crossing's own, which stops during a pause and behind the card.

## Rules that must always hold
1. All of a unit's weight is carried by what's beneath it, whether that's a bank or the pontoons.
   None is lost at a joint, and none lands on a pontoon that the unit isn't over.
2. No unit ever passes or walks into another, and a unit with room ahead does as it's told.
3. A boot gets wet when, and only when, I can see the deck under it drawn below the still waterline.
   So every plank shows at the height by which boots are judged, and so does any boot on it, with or
   without colour.
4. Marching in step builds a ripple that travels along the deck, and breaking step lets it die.
5. The card is the judges' marks less the wet boots, even if that's below 0, and standing about never
   earns a mark.
6. Every parade can be brought over dry for the top prize, and none by just watching.
7. I can trust the bridge keeper:
   - The forecast comes true. If I give no order, a unit's next dry rank gets wet in just the time
     that its panel said, rounded up to whole seconds, and a unit with no forecast gets no wetter for
     9 seconds.
   - Whenever I take the call and give no further order, none of the keeper's plans would have wet
     fewer boots in the next 9 seconds, and boots get wet in that time exactly if the call warned me.
   - Pressing k once a second from the start, at any fixed point in the second, brings each parade
     over dry.
   - Looking ahead changes nothing, and nothing is random. The same orders at the same moments give
     the same crossing and card, whether I give them by k or one by one, and the keeper never gives
     an order unasked.

## Other rules

### The units and the bridge
- A unit that catches up with the one ahead is held a metre behind it, and its feet keep going.
  Its panel says "held up" only while that keeps it from the pace of its order.
- A unit that has crossed takes no orders. If it was picked, the next one is.
- A stamp isn't capped at the unit's weight. Hurrying dancers stamp with 975 kg against their 700,
  so at the top of a stride they pull the deck up.
- The two end pontoons are four times as buoyant as the rest, so the deck meets the banks gently.

### The marks and the wet boots
- Marks are earned for each stretch of the bridge that a unit's front covers.
- A gap of up to 3 m to the unit ahead earns full marks for tight ranks, and each 10 cm more, or part
  of that, takes off 1%. The leader isn't judged on its gap.
- Standing with any part of a unit on the bridge costs marching marks: a halt costs half of what
  marching would earn in that time, and marking time or being held to a standstill costs 15%. Being
  slowed is free, and so is waiting on the near bank.
- The marching mark never shows less than 0, but standing goes on costing, and what's owed comes out
  of the marks that are earned later.
- A whole rank gets wet together: 12 boots in a band, 10 in a float's crew and 8 among dancers. A
  boot that's dipped again doesn't count again.

### The keeper's call
- The keeper tries these plans, each as if given now and kept for 9 seconds: all march; all break
  step; and for each float, rearmost first, halt it and all behind while the rest break step. A float
  has a plan only while a unit ahead of it hasn't crossed.
- A fresh call is the plan that wets the fewest dry boots. On a tie, it's the one that brings the
  fewest dry boots to less than 2 cm above the water, or lower, by the deck's exact height in their
  column. On a further tie, it's the earliest. Only the 9 seconds to come count, and not where a boot
  is as the call is made.
- Between whole seconds, a call that no plan beats keeps its orders, even if a tie would now go to
  another plan, or its float no longer has a plan.
- Giving an order doesn't change the call's words until time passes.
- k works during a pause, and does nothing on the menu or the card.
- The card leaves out the count of calls taken if it's 0, and shows no call or forecast.

### The screen
- Each load that's shown is rounded to 0.1 t by itself, so a 5.4 t float can read 1.4, 2.3 and 1.8.
- "The deck is under water!" shows while any of it is, unless the notice of a pause takes its place.
- A tank is drawn in the water with water beneath it, however far the deck swings. Its post gets
  longer or shorter to allow that, and a deck that's very deep hides it. It's dark from the swell's
  surface down, column by column.
- A float's crew wear mustard trousers.
- With no colour, wet and dry planks look alike, and the waterline tells them apart. That's a thin
  line between the tanks, and the tanks don't show it. Anything else in the line's cell hides it, as
  a deck that's resting on a crest does.
- The game waits while the window is smaller than 80 by 24.
- The title screen's parade waits for a stalled terminal, as a crossing does. A terminal that keeps
  up never causes a wait.
- Best scores last until the program ends. Nothing is saved.

### The swell
- A crest is half a row above the still waterline, and a trough half a row below it. At the start,
  from the bridge's near end, there are three columns each of crest, flat, trough and flat, and that
  repeats to the far bank. The title screen's swell keeps time with its own parade.
- A column of crest lies flat while the deck in it, or in the next column on either side, is in the
  half row just above the still waterline. So does one of trough, for the half row just below.
