// When each unit will next get wet, if no further order is given. Nothing in a crossing is random,
// so this is found by playing a copy of it.
import ./deck { ticks_per_second }
import ./parade { Parade }

pub const seconds_ahead = 9
pub const ticks_ahead = seconds_ahead * ticks_per_second

// Returns, for each unit, the seconds until its next rank gets wet, rounded up. That's none if it
// gets no wetter in the time that's looked at.
pub fn seconds_until_wet(parade: Parade) -> List<Int?> {
  var future = parade
  var seconds: List<Int?> = List.filled(parade.wet_ranks.size, none)
  for tick in 1..ticks_ahead + 1 {
    future.advance()
    for at, ranks in parade.wet_ranks {
      if seconds[at] is none and future.wet_ranks[at] != ranks {
        seconds[at] = tick.ceil_div(ticks_per_second)
      }
    }
  }

  seconds
}
