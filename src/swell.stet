// The swell on the river. It's only for looks, so nothing but the scene uses it.
import ./deck { Deck, column_count, ticks_per_second }

// How many of the deck's levels the surface is above the still waterline.
pub type Rise = Int where -1 <= it <= 1

// One wave, a column at a time, as it lies from the bridge's near end at the start.
const wave: [Rise; 12] = [1, 1, 1, 0, 0, 0, -1, -1, -1, 0, 0, 0]
const ticks_per_column = ticks_per_second / 2

// The swell at its full height, by the numbers in NOTES.md and README.md.
spec fn full_rise(clock: Int, column: Int) -> Int {
  match (column + clock / 10).floor_mod(12) {
    0..=2 => 1
    6..=8 => -1
    else => 0
  }
}

// Whether the planks in this column and beside it are below this surface just if they wet a boot.
spec fn agrees_with_boots(deck: Deck, column: Int, surface: Int) -> Bool {
  every near in column - 1..=column + 1 { (deck.level(near) < surface) == deck.is_awash(near) }
}

pub fn rise(deck: Deck, clock: Size, column: Int) -> Rise {
  // A dry deck never looks under water, and a wet one never looks clear of it.
  claim if 0 <= column < 60 { agrees_with_boots(deck, column, result) }

  // The swell is at its full height wherever that allows, and never shows on a bank.
  claim if 0 <= column < 60 and agrees_with_boots(deck, column, full_rise(clock, column)) {
    result == full_rise(clock, column)
  } else {
    result == 0
  }

  if not 0 <= column < column_count { return 0 }
  full = wave[(column + clock / ticks_per_column) % wave.size]

  // Boots are judged by the still waterline. So the water lies flat where a crest would seem to
  // cover a dry plank, or a trough to uncover a wet one. A plank hides the surface in its own
  // column, and is seen against the water on either side.
  swept_level = if full > 0 { 0 } else { -1 }
  would_mislead = [-1, 0, 1].any(side => deck.level(column + side) == swept_level)
  if would_mislead { 0 } else { full }
}
