// The kinds of unit in a parade, and the orders that they take.
import ./weight { Kilograms, Length, Load, bridge_length, metre }

// Every unit has three ranks of people on foot.
pub const rank_count = 3
pub type Rank = Int where 0 <= it < rank_count

// Some of a unit's ranks, such as those that are wet.
pub type RankSet = [Bool; rank_count]

// `stamp` is the force of the unit's footfalls when it marches. Dancers are light but land hard,
// and a float rolls on wheels, so only its crew tread the deck. `ranks` has the metres from the
// unit's first column back to each rank.
pub table Kind | title: Str | weight: Kilograms | length: Length | stamp: Kilograms | abreast: u8
    | ranks: [u8; rank_count] {
  band    | "Band"    | 1200 | 9 * metre  | 550 | 6 | [1, 4, 7]
  float   | "Float"   | 5400 | 12 * metre | 150 | 5 | [0, 2, 11]
  dancers | "Dancers" | 700  | 9 * metre  | 650 | 4 | [1, 4, 7]
}

pub fn Kind.boots_in(self, ranks: RankSet) -> Int {
  2 * Int(@abreast) * ranks.count(is_in_set => is_in_set)
}

// Centimetres in one tick.
pub type Pace = Int where 0 <= it <= metre

pub table Order | title: Str   | tag: Str | pace: Pace {
  march         | "march"      | "march"  | 10
  hurry         | "hurry"      | "hurry"  | 16
  break_step    | "break step" | "break"  | 9
  mark_time     | "mark time"  | "mark"   | 0
  halt          | "halt"       | "halt"   | 0
}

pub data Unit { kind: Kind, front: Int, order: Order = :march }

pub fn Unit.rear(self) -> Int { @front - @kind.length }

// Unlike `rear`, this can't overflow, which the keeper's proofs rely on.
pub fn Unit.has_crossed(self) -> Bool { @front >= bridge_length + @kind.length }

pub fn Unit.load(self) -> Load {
  // The load is the unit's whole weight, over the unit's whole length.
  claim result.weight == @kind.weight and result.length == @kind.length
  claim result.rear + result.length == @front

  Load { weight: @kind.weight, rear: @rear(), length: @kind.length }
}

// Returns the foremost of the deck's columns that the unit fills.
pub fn Unit.first_column(self) -> Int { @front.floor_div(metre) - 1 }

// Returns the column in which this rank's boots are.
pub fn Unit.rank_column(self, rank: Rank) -> Int {
  // Some of that column is beneath the unit, and none of it is ahead.
  claim @front - @kind.length < (result + 1) * metre <= @front

  @first_column() - Int(@kind.ranks[rank])
}
