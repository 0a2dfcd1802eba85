// When each unit will next get wet, if no further order is given. Nothing in a crossing is random,
// so this is found by playing a copy of it.
import ./deck { ticks_per_second }
import ./parade { Parade }

pub const ticks_ahead = 9 * ticks_per_second

// Whether the unit's wet ranks are just the same for this many ticks, if no order is given.
spec fn stays_as_dry(parade: Parade, at: Int, ticks: Int) -> Bool {
  every tick in 0..ticks + 1 {
    parade.after(tick).wet_ranks.get(at) == parade.wet_ranks.get(at)
  }
}

// Whether the unit first gets wetter in just the second that's due, or not in these ticks if none
// is.
spec fn is_true_so_far(due: Int?, parade: Parade, at: Int, ticks: Int) -> Bool {
  seconds = due else return stays_as_dry(parade, at, ticks)
  1 <= seconds <= 9
    and stays_as_dry(parade, at, 20 * (seconds - 1))
    and not stays_as_dry(parade, at, 20 * seconds)
}

// Returns, for each unit, the seconds until its next rank gets wet, rounded up. That's none if it
// gets no wetter in the time that's looked at.
pub fn seconds_until_wet(parade: Parade) -> List<Int?> {
  claim result.size == parade.procession.units.size
  claim every at, due in result { is_true_so_far(due, parade, at, 180) }

  var future = parade
  var seconds: List<Int?> = List.filled(parade.wet_ranks.size, none)
  for tick in 1..ticks_ahead + 1 {
    // Each answer is right about the ticks that have been played so far.
    invariant every at, due in seconds { is_true_so_far(due, parade, at, tick - 1) }

    future.advance()
    prove identical(future, parade.after(tick))
    for at, ranks in parade.wet_ranks {
      invariant every other, due in seconds {
        is_true_so_far(due, parade, other, if other < at { tick } else { tick - 1 })
      }

      if seconds[at] is none and future.wet_ranks[at] != ranks {
        seconds[at] = tick.ceil_div(ticks_per_second)
      }
    }
  }

  seconds
}
