// The parades that there are to play, from the easiest to the hardest.
import ./units { Kind }

pub table Event | title: Str       | blurb: Str {
  fete          | "Village Fête"   | "Five units, and a great deal of stamping"
  market_day    | "Market Day"     | "Six units, with two floats nose to tail"
  carnival      | "Grand Carnival" | "Eight units, and half of them are floats"
}

// The leader comes first.
pub fn Event.lineup(self) -> List<Kind> {
  match self {
    :fete => [:band, :dancers, :float, :band, :dancers]
    :market_day => [:band, :dancers, :float, :float, :band, :dancers]
    :carnival => [:band, :dancers, :float, :band, :float, :float, :dancers, :float]
  }
}
