# Parade on the Pontoons

A terminal game. The town parade has to cross a bridge that floats on twelve tanks, and you give
the orders. Weight pushes the tanks down, so keep the heavy floats apart. Marching in step builds a
wave, so break step when it grows. But the judges want tight ranks and steady marching, and their
card takes off a mark for every wet boot.

    stet build
    tmp/main

It needs a window of 80 by 24, and looks best with 256 colours. A crossing takes a minute or so.

| Key | What it does |
|-|-|
| ← → or 1 to 8 | Pick a unit. The leader is 1. |
| m | March, in step. This earns full marks, and builds a wave. |
| h | Hurry. This closes a gap, but stamps harder and earns 40% of the marching marks. |
| b | Break step. This lets the wave die, but is a little slower and earns 30%. |
| t | Mark time. The unit stays where it is, and keeps stamping. |
| s | Halt. The unit stands still, which the judges like least. |
| Space | Pause. You can still give orders. |
| Esc, q | Go back to the menu, or quit. |

There are 50 marks for tight ranks and 50 for steady marching. Gold takes 75, silver 60 and
bronze 40. The floats' crews get wet first, and the bands and dancers make most of the wave.

## What's proved
- **No weight is lost at the joints.** When a unit is wholly on the bridge, the pontoons' shares add
  up to exactly its weight. Wherever it is, each pontoon's share is the part that's above it, to
  within a kilogram, and the shares of several units add up. Passing those loads on to the bobbing
  deck is only tested.
- **Units never pass each other,** or come within a metre. Each moves at the pace of its order
  unless it's right behind another, and an order changes only the unit that it's given to.
- **A rank's boots get wet exactly when the deck's level in their column is below the waterline,**
  and they stay wet. Those are just the levels that map to rows under water in the picture. That the
  deck and the boots are painted there, and the adding up of wet boots, are only tested.
- **While the whole parade stands still, the judges give no credit** and forgive no fault. Turning
  that into marks is only tested.

## What's only tested
- The wave: it builds under a regular beat, travels, dies out of step and doesn't grow without end.
- The colours of every frame of whole crossings are read back, to check the wet boots against them.
- Each parade can be won dry for gold, and watching it or giving everyone one order doesn't do that.
- The marks, the card, the warnings, the keys, any size of window, and putting the terminal back.

That each mark is from 0 to 50 is checked as the game runs.
