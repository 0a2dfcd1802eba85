# Reviews

## 2027-01-08, at b725336
I found no bug against SPEC.md, TICKET.md or NOTES.md. README.md promised more of the keeper than
the rules give, as the first two cases below show.

### For the owner to decide
Each of these was seen in the built program.

1. **A call that carries no warning can wet boots, if it's taken late in its second.** Start the
   Village Fête, and give no orders. At 21.5 s no panel has a forecast, and the call is "Halt 3 and
   all behind. The rest break step." Press k, and 10 boots get wet about 1.3 s later. Left alone,
   they'd have stayed dry for 9 seconds. Or press k only at 29.75 s, on "All break step.", and 20
   get wet in about a second. NOTES.md allows this, since a call is judged at its whole second and
   then stays. But a player can't see how old it is. Should "Some will get wet." be about a press
   that's made now, as the forecast is?
2. **Pressing k once a second isn't always dry, unless the beat is exact.** In the Grand Carnival,
   press k once in every second, at the half second, except for these: 17.7, 18.6, 20.7, 32.8,
   34.25, 35.0, 36.25, 38.15, 39.95, 70.25, 71.8, 72.75, 73.75, 75.8, 76.1 and 78.75 s. That takes
   every call, and the card has 10 wet boots and a score of 53. Rule 9 covers only a fixed point in
   the second, which a hand can't keep to. It's rare: with each press up to 0.1 s early or late,
   4 of 3,000 simulated crossings got wet. Is that good enough?
3. **With no colour, the deck is hard to follow just where the boots are.** Watch the Village Fête
   with NO_COLOR=1, and pause at the first wetting, at 30.7 s. Where a boot and its plank share a
   cell, only the boot shows, so the deck has holes under the ranks. Wet planks and boots look like
   dry ones. The panels and the count are right. Is that enough for rule 3?

### What I tried
- The built program on a pseudo-terminal: whole crossings with 256 colours, 16 and none, and
  pictures of the swell, the trousers and the first wetting in each. Also starting with TERM set to
  linux, vt100, screen, dumb or nothing, and with no terminal.
- Windows from 0 by 0 to 500 by 150 during a pause, one that's too small during play, and whole
  crossings at 400 by 100, which kept their pace. Stopping the process for 5 s didn't move the parade.
- 3,000 keys at once, stray bytes and other scripts' letters, and Esc, Enter or r pressed twice. A
  worse second crossing left the best score alone.
- From a throwaway caller, 900 crossings with random orders, after which the keeper took over. All
  ended, none panicked, and the swell never covered a dry plank or uncovered a wet one.
- From the same caller, k at each of the 20 fixed points in a second, which was always dry, and at
  uneven times. Also each call of a watched parade that had no warning, taken at each of its 20 points.
