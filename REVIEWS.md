# Reviews

## 2027-01-08, at b725336
I found no bug against SPEC.md, TICKET.md or NOTES.md. README.md promised more of the keeper than
the rules give, as the first two cases below show.

### For the owner to decide
Each of these was seen in the built program.

1. **A call that carries no warning can wet boots, if it's taken late in its second.** Start the
   Village Fête, and give no orders. At 21.5 s no panel has a forecast, and the call is "Halt 3 and
   all behind. The rest break step." Press k, and 10 boots get wet about 1.3 s later. Left alone,
   they'd have stayed dry for 9 seconds. Or press k only at 29.75 s, on "All break step.", and 20
   get wet in about a second. NOTES.md allows this, since a call is judged at its whole second and
   then stays. But a player can't see how old it is. Should "Some will get wet." be about a press
   that's made now, as the forecast is?
2. **Pressing k once a second isn't always dry, unless the beat is exact.** In the Grand Carnival,
   press k once in every second, at the half second, except for these: 17.7, 18.6, 20.7, 32.8,
   34.25, 35.0, 36.25, 38.15, 39.95, 70.25, 71.8, 72.75, 73.75, 75.8, 76.1 and 78.75 s. That takes
   every call, and the card has 10 wet boots and a score of 53. Rule 9 covers only a fixed point in
   the second, which a hand can't keep to. It's rare: with each press up to 0.1 s early or late,
   4 of 3,000 simulated crossings got wet. Is that good enough?
3. **With no colour, the deck is hard to follow just where the boots are.** Watch the Village Fête
   with NO_COLOR=1, and pause at the first wetting, at 30.7 s. Where a boot and its plank share a
   cell, only the boot shows, so the deck has holes under the ranks. Wet planks and boots look like
   dry ones. The panels and the count are right. Is that enough for rule 3?

### What I tried
- The built program on a pseudo-terminal: whole crossings with 256 colours, 16 and none, and
  pictures of the swell, the trousers and the first wetting in each. Also starting with TERM set to
  linux, vt100, screen, dumb or nothing, and with no terminal.
- Windows from 0 by 0 to 500 by 150 during a pause, one that's too small during play, and whole
  crossings at 400 by 100, which kept their pace. Stopping the process for 5 s didn't move the parade.
- 3,000 keys at once, stray bytes and other scripts' letters, and Esc, Enter or r pressed twice. A
  worse second crossing left the best score alone.
- From a throwaway caller, 900 crossings with random orders, after which the keeper took over. All
  ended, none panicked, and the swell never covered a dry plank or uncovered a wet one.
- From the same caller, k at each of the 20 fixed points in a second, which was always dry, and at
  uneven times. Also each call of a watched parade that had no warning, taken at each of its 20 points.

## 2027-01-08, a second review, at 70ca6f8
I found no bug, looking where the review above didn't. Its three cases are still open.

### For the owner to decide
Both of these were seen in the built program, at 80 by 24 with 256 colours.

1. **The parade goes on unseen while the terminal can't take its output,** as over a stalled
   connection. Start the Village Fête, and stop reading the terminal from 20 s to 40 s. The last
   screen before that has no wet boots and no forecast, and the count then jumps from 0 to 62. On a
   line of 115,200 baud, so many frames are skipped that 42 boots are counted before any wet plank is
   drawn. The counts are right, and a game may fairly skip frames, so I don't call it a bug. But
   rule 3 says "when I can see", and the game does wait for a small window and during Ctrl-Z. Should
   it wait here too? A crossing sends about 120 KB a second. At 64 KB a second every wetting is
   shown, but the Fête takes 140 s in place of 61.
2. **One key wins gold at the Village Fête, with 20 wet boots.** Press b at 15.9 s, with the leader
   picked, and nothing else. The card is 50 and 46, less 20, for 76 and “Splendid, if damp.” The
   rules allow it, since the rest are slowed for free. About 1% of the choices of moment, unit and
   h or b win gold there, and none does in the other parades. Is that too easy?

### What I tried
- A separate model in Python against the built program, through 15 whole crossings at 80 by 24,
  81 by 25 and 133 by 40. Nine had random orders, given during pauses, and six had the parade piled
  up behind a halted leader. In all of nearly 30,000 frames, the planks, the boots' places and
  colours, the swell, the tanks' dark parts, the loads and the marks agreed, and so did each card.
- Holding k down through each parade. All three were dry, with scores of 78, 69 and 65.
- Ctrl-C, SIGINT, SIGTERM, SIGHUP and SIGQUIT, each of which put the terminal back. Also closing the
  terminal, Ctrl-Z with a resize before `fg`, a pipe in or out, `--help` and a stray argument.
- A paste that holds order keys and q, function keys, mouse reports, and keys with Alt or Ctrl. None
  gave an order or quit.
- From a throwaway caller, a single h or b for each unit at every tick, and every mix of m, h and b
  at the start. Also everyone halting or breaking step at every tick, after which the ripple was
  always down to two of the gauge's twelve cells, or fewer, 20 s later.
- From the same caller, 555 jams of five minutes behind a halted leader, with the rest under each of
  the five orders. The wave stayed bounded, and the keeper then brought every one to its end.
