# Notes

## Open questions about the spec
- Does "the first wet planks are seen at 30.7 s", in the ticket about stalls, mean the first that
  wet boots? With no orders, the Fête's deck first dips under at 22.65 s, where no boot is standing.
  I took it that way, since the deck mustn't change.

## Rules that must always hold
1. All of a unit's weight is carried by what's beneath it. None is lost at a joint, and none lands
   on a pontoon that the unit isn't over.
2. No unit ever passes or walks into another, and a unit with room ahead does as it's told.
3. A boot gets wet when, and only when, I can see the deck under it drawn below the waterline.
4. Marching in step builds a ripple that travels along the deck, and breaking step lets it die.
5. The card is the judges' marks less the wet boots, and standing about never earns a mark.
6. Every parade can be brought over dry for the top prize, and none by just watching.
7. The forecast comes true. If I give no order, a unit's next rank gets wet in just the second that
   its panel said, and a unit with no forecast gets no wetter for 9 seconds.
8. Looking ahead changes nothing. The same orders at the same moments give the same crossing and
   marks, whether I give them by k or one by one, and the keeper never gives an order unasked.
9. Pressing k once a second from the start, at any fixed point in the second, brings each parade
   over dry. An uneven beat carries no such promise.
10. Whenever I take the call and give no further order, none of the keeper's plans would have wet
    fewer boots in the next 9 seconds, and boots get wet in that time exactly if the call warned me.
11. Every plank is seen at the height by which boots are judged, with or without colour.

## Other rules
- Halting and marking time are two orders. A unit that marks time keeps stamping to the drum, and
  one that halts stands quite still.
- When a unit is partly on a bank, the bank carries that part, and the pontoons carry all the rest.
- "Tight ranks" means the gap between each unit and the one ahead.
- The card counts boots, and not dips, so a boot that's dipped again doesn't count again.
- A stamp isn't capped at the unit's weight. Hurrying dancers stamp with 975 kg against their 700,
  so at the top of a stride they pull the deck up. It averages out to their weight.
- Each load that's shown is rounded to 0.1 t by itself, so a 5.4 t float can read 1.4, 2.3 and 1.8.
- A unit that catches up with the one ahead is held a metre behind it, and its feet keep going.
  Its panel says "held up" only while that keeps it from the pace of its order.
- A unit that has crossed marches on and takes no orders. If it was picked, the next one is.
- Marks are earned for each stretch of the bridge that a unit's front covers.
- A gap of up to 3 m earns full marks for tight ranks, and each 10 cm more, or part of that, takes
  off 1%. The leader isn't judged on its gap.
- Standing with any part of a unit on the bridge costs marching marks: a halt costs half of what
  marching would earn in that time, and marking time or being held to a standstill costs 15%. Being
  slowed is free, and so is waiting on the near bank.
- The marching mark never shows less than 0, but standing goes on costing, and what's owed comes out
  of the marks that are earned later.
- The card comes when the last unit's rear reaches the far bank.
- "The deck is under water!" shows while any of it is, except that the notice of a pause takes its
  place. There are no other warnings.
- A whole rank gets wet together: 12 boots in a band, 10 in a float's crew and 8 among dancers.
- The score can be below 0.
- One lucky key may win a damp gold at the Village Fête, since it's the beginners' parade.
- The two end pontoons are four times as buoyant as the rest, so the deck meets the banks gently.
- A tank is drawn in the water with water beneath it, however far the deck swings. Its post gets
  longer or shorter to allow that, and a deck that's very deep hides it.
- Nothing is random, so the same orders at the same moments give the same card.
- The game waits while the window is smaller than 80 by 24.
- Once the terminal refuses output, the crossing runs for one more second at most, and then waits.
  So does the title screen's parade. A terminal that keeps up never causes a wait.
- Best scores last until the program ends. Nothing is saved.
- A float's crew wear mustard trousers, which stand out from their boots and the sky.
- With no colour, a boot shows as well as the plank that it stands on. Wet and dry planks look alike
  there, and the waterline tells them apart.

### The swell
- A crest is half a row above the still waterline, and a trough half a row below it. At the start,
  from the bridge's near end, there are three columns each of crest, flat, trough and flat, and that
  repeats to the far bank. It never shows on a bank, and the window's size makes no difference.
- It moves a column toward the near bank at each half second of the crossing's own time, so it
  stands still during a pause and behind the card. The title screen's keeps time with its parade.
- A column of crest lies flat while the deck in it, or in the next column on either side, is in the
  half row just above the still waterline. So does one of trough, for the half row just below.
- A tank is dark from the surface down, column by column.
- With no colour, the surface is a thin line between the tanks, and the tanks don't show it. Anything
  else in the line's cell hides it, as a deck that's resting on a crest does.
- It's only for looks. It moves neither the deck nor the tanks, and the wet boots, the ripple gauge,
  the keeper and the card all ignore it.

### The bridge keeper
All times are the crossing's own, which stops during a pause.
- A forecast is the time until the unit's next dry rank gets wet, if that's within 9 seconds,
  rounded up to whole seconds. It follows each order at once, even during a pause.
- At the start and at each whole second, the keeper tries these plans, each as if given now and kept
  for 9 seconds: all march; all break step; and for each float, rearmost first, halt it and all
  behind while the rest break step. A float has a plan only while a unit ahead of it hasn't crossed.
- The call is the plan that wets the fewest dry boots. On a tie, it's the one that brings the fewest
  dry boots to less than 2 cm above the water, or lower, by the deck's exact height in their column.
  On a further tie, it's the earliest. If it wets any boots, it adds "Some will get wet."
- Only the 9 seconds to come count toward a plan, and not where a boot is as the call is made.
- At each twentieth of a second in between, the call that's showing is judged again, as if taken now
  and kept for 9 seconds. If one of the plans would wet fewer boots, the keeper calls afresh at once.
  Otherwise the call keeps its orders, even if a tie would now go to another plan, or its float no
  longer has a plan. Either way, it warns exactly when taking it now would wet boots.
- Giving an order doesn't change the call's words until time passes. The call stands out while taking
  it would change an order, and is faint otherwise.
- k gives the call that's showing to every unit that hasn't crossed, even during a pause, and changes
  neither the pick nor the pause. It does nothing on the menu or the card.
- A press that changes an order is a call taken. The card gives this crossing's count, unless it's 0,
  and the count has no effect on the marks. The card shows no call or forecast.
