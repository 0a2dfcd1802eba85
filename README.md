# Parade on the Pontoons

This is a game for the terminal. The town parade has to cross a bridge that floats on twelve tanks,
and you give the orders. Your aim is to bring it over in good order and with dry boots.

Weight pushes the tanks down, so keep the heavy floats apart. Marching in step builds a wave in the
deck, so break step when it grows. But the judges want tight ranks and steady marching, and their
card takes off a mark for every wet boot.

## Your first crossing
You need a window of at least 80 by 24, and the game looks best with 256 colours. Build it and start
it from this folder:

    stet build
    tmp/main

1. Press Enter to start the Village Fête, and just watch. Five units march in from the left, the
   ripple gauge fills, and the deck begins to dip under the water. After about a minute, the judges
   give you no rosette, and this card:

       Tight ranks, of 50 ............   50
       Steady marching, of 50 ........   50
       Less wet boots ................   62
       Score .........................   38

2. Press r to try again, and then press Space to pause, at any time in the first five seconds.
3. Type `1b2b3b4b5b`. Each digit picks a unit, and b tells it to break step.
4. Press Space to go on. This time everyone stays dry, and you win a silver rosette:

       Tight ranks, of 50 ............   50
       Steady marching, of 50 ........   15
       Less wet boots ................    0
       Score .........................   65

5. Press q to quit, or r to try for gold. For that, break step only while you need to.

## How to play
Choose one of the three parades with ↑ and ↓, and press Enter. During a crossing, each unit has a
panel below the bridge, with its order, its gap to the unit ahead, and its weight or its wet boots.

| Key | What it does |
|-|-|
| ← → or 1 to 8 | Pick a unit. The leader is 1. |
| m | March, in step. This earns full marks, and builds a wave. |
| h | Hurry. This closes a gap, but stamps harder and earns 40% of the marching marks. |
| b | Break step. This lets the wave die, but is a little slower and earns 30%. |
| t | Mark time. The unit stays where it is, and keeps stamping to the drum. |
| s | Halt. The unit stands quite still, which the judges like least. |
| k | Take the keeper's call. This gives an order to every unit that hasn't crossed. |
| Space | Pause, or go on. You can still give orders during a pause. |
| Esc | Go back to the menu. |
| q | Quit. |

There are 50 marks for tight ranks, which means small gaps between the units, and 50 for steady
marching. Gold takes 75, silver 60 and bronze 40. The floats' crews get wet first, and the bands and
dancers make most of the wave. The swell on the river is only for looks, so it moves nothing and wets
nobody. The Village Fête is the beginners' parade, where one lucky key may win a damp gold.

## The bridge keeper
The keeper looks 9 seconds ahead. If a unit is going to get wet in that time with no further order,
its panel says when, as in "wet in 4s". Pause and try an order, and the forecast changes at once.

Every second, the keeper also calls the driest of a few plans, above the parade: "All march.", "All
break step." or "Halt 4 and all behind. The rest break step." If even that one wets boots, the call
adds "Some will get wet." It's bright and marked `>>` while taking it would change an order, and
faint otherwise. Nothing happens unless you press k.

A call is good for as long as it shows. The keeper judges it again 20 times a second, and changes it
at once if another plan has become drier. Its warning is always about taking it now.

Pressing k at the same point in every second, from the start, brings every parade over dry. An uneven
beat may not. The card says how many calls you took in that crossing, and they cost no marks. But the
keeper is cautious, and only wins gold at the Village Fête.

## If the terminal stalls
If the terminal stops taking output, as over a stalled connection, the crossing runs for one more
second at most, and then waits. It goes on by itself once the terminal takes output again. This has
its limits:

- The game can't know about output that was accepted but not yet shown, so whatever the connection
  holds in its buffers adds to what you miss.
- On a line that's merely slow, the game may skip frames, and may run slower.
- Keys act on the crossing as it is, so while the screen is behind, k may take a newer call than the
  one that you see.

## What's proved
`stet prove` shows that everything in this section holds, whatever orders you give. The game moves in
ticks, 20 to a second, and the proofs are about what it works out in each tick. They don't cover the
keys, the timing or what reaches the screen.

- **No weight is lost at the joints.** When a unit is wholly on the bridge, the pontoons' shares add
  up to exactly its weight. Wherever it is, each pontoon's share is the part that's above it, to
  within a kilogram, and the shares of several units add up. In every tick the deck is handed those
  whole loads plus the stamping, of which there's none if everyone has halted.
- **Units never pass each other,** or come closer than a metre. Each moves at the pace of its order
  unless it's right behind another, and one that halts or marks time stays where it is.
- **An order of your own changes only the picked unit.** A unit keeps its order until it's given
  another, and marches on once it has crossed. Picking and pausing change nothing else, and the pick
  only moves by itself once its unit has crossed.
- **A rank's boots get wet exactly when the deck's height in their column is below still water,** and
  they stay wet. That column is at least partly beneath the unit, and no bank is ever under water.
  The deck is painted at that same height, and is painted as wet just where it's below still water.
- **With no colour, each plank and boot that's painted fills its half of a character,** whatever is in
  the other half, and the sky and the water never do.
- **The swell's height is never over a dry plank, or below a wet one,** in the plank's column or the
  next on either side. Where a crest or a trough would do that, the water lies flat. Everywhere else
  between the banks the swell has its full shape, and moves a column toward the near bank every half
  second. The banks have none.
- **Each unit earns and loses just the marks that this page and NOTES.md give.** One that stands earns
  nothing, whatever the others do, and is charged while any of it is on the bridge. Neither mark can
  rise while the whole parade stands still.
- **The card adds up.** Each mark starts from nothing, is its share of a perfect crossing rounded
  down, and can't come to more than 50. The wet boots are those of the wet ranks, and working out
  these three figures never crashes. The score is the marks less the wet boots, and the prize follows
  the score.
- **A crossing is over exactly when the whole of every unit is on the far bank.** Nothing moves
  after that, or during a pause.
- **The forecast comes true.** With no further order, a unit's next rank gets wet in just the second
  that's forecast, and a unit with no forecast gets no wetter for 9 seconds.
- **Whenever you take the keeper's call, none of its plans would have been drier** over the next 9
  seconds, if you give no further order. Boots get wet in that time exactly if the call warned of it.
  The call is made afresh at the start and at each whole second. In between, its orders change just
  when another plan is drier, and it's then made afresh too.
- **Looking ahead changes nothing.** A tick plays just as it would with no keeper. Taking the call
  gives its orders to every unit that hasn't crossed, and is counted exactly when that changes an
  order. It leaves the time, the deck, the boots, the marks, the pick and the pause as they were.

## What's only tested
`stet test --scripts` tries everything in this section on examples. None of it is proved.

- **The deck moves as it should.** A wave builds under a regular beat, travels, dies out of step and
  doesn't grow without end. The deck's height in each column follows the pontoons.
- **Stamping averages out to nothing.** A hurry stamps half as hard again as a march, and a unit
  stamps only on the pontoons beneath it.
- **Each parade can be won dry for gold,** but not by watching, or by giving everyone one order at
  the start.
- **Taking the call at the same point in every second brings each parade over dry.** All 20 points at
  which an order can take effect are tried.
- **The keeper breaks ties as NOTES.md says.** Its calls agree with a plain model, at every tick of
  whole crossings and after random orders.
- **The screen agrees with the wet boots.** The colours of every frame of whole crossings are read
  back, to check the planks and the boots against the water.
- **Every plank is seen at its height, and every boot on its plank,** with full colour, 256 colours,
  16 or none. That's read back at intervals through whole crossings, and after random orders.
- **The water is seen to begin at the swell's height** with full colour, 256 colours or 16, and so is
  the dark part of each tank. With none, it's seen between the tanks. The swell is the same in a
  larger window, and the title screen has it too.
- **The rest of the screen is right.** The tests read back the load under each tank, the tanks, the
  panels, the notices, the call, the card and the best scores. A float's crew have trousers that
  differ from their boots and the sky, even with 16 colours.
- **The keys do what this page says, and the game keeps time.** It copes with any size of window, and
  puts the terminal back when it ends.
- **A stalled terminal makes the crossing wait,** and it goes on afterwards. Stalls of random lengths
  are tried on a simulated line, and so are lines that keep up and lines that are slow.
- **The rest of the game doesn't crash.** An index or a sum that the compiler couldn't show to be safe
  is checked as the game runs, and so is each letter of a sprite.
