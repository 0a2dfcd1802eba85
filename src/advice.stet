// What the bridge keeper would shout. It has no effect on the parade or the marks.
import ./deck
import ./parade { Parade }
import ./weight { metre }

// In centimetres a second. A ripple this strong is enough to dip a float's crew.
pub const strong_ripple = 80.0

// Two floats that are closer than this sink the deck between them with little or no ripple.
const safe_float_gap = 8 * metre

// Units are numbered from 1, as they are on the screen.
pub type Warning = awash | crowded(Int) | rippling

Warning is Shown {
  fn text(self) -> Text {
    match self {
      :awash => "The deck is under water!"
      :crowded(float) => "Floats {float - 1} and {float} are too close. Hold {float} back."
      :rippling => "The beat is building a wave. Break step!"
    }
  }
}

// Returns the most pressing warning, if there is one.
pub fn for_parade(parade: Parade) -> Warning? {
  for column in 0..deck.column_count {
    if parade.deck.is_awash(column) { return :awash }
  }

  units = parade.procession.units
  for at in 1..units.size {
    (ahead, behind) = (units[at - 1], units[at])
    is_close = parade.procession.gap_ahead(at) is some(gap) and gap < safe_float_gap
    is_in_danger = ahead.front > 0 and not ahead.has_crossed()
    if ahead.kind is :float and behind.kind is :float and is_close and is_in_danger {
      return :crowded(at + 1)
    }
  }

  if parade.deck.ripple >= strong_ripple { :rippling } else { none }
}
