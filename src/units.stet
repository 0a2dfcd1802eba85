// The kinds of unit in a parade, and the orders that they take.
import ./weight { Kilograms, Length, Load, bridge_length, metre }

// `stamp` is the force of the unit's footfalls when it marches. Dancers are light but land hard,
// and a float rolls on wheels, so only its crew tread the deck.
pub table Kind | title: Str | weight: Kilograms | length: Length | stamp: Kilograms {
  band         | "Band"     | 1200              | 9 * metre      | 550
  float        | "Float"    | 6000              | 12 * metre     | 150
  dancers      | "Dancers"  | 700               | 9 * metre      | 650
}

// Every unit has three ranks of people on foot.
pub const rank_count = 3
pub type Rank = Int where 0 <= it < rank_count

// Centimetres in one tick.
pub type Pace = Int where 0 <= it <= metre

pub table Order | title: Str   | pace: Pace {
  march         | "March"      | 10
  hurry         | "Hurry"      | 16
  break_step    | "Break step" | 8
  mark_time     | "Mark time"  | 0
  halt          | "Halt"       | 0
}

pub data Unit { kind: Kind, front: Int, order: Order = :march }

pub fn Unit.rear(self) -> Int { @front - @kind.length }

pub fn Unit.has_crossed(self) -> Bool { @rear() >= bridge_length }

pub fn Unit.load(self) -> Load {
  Load { weight: @kind.weight, rear: @rear(), length: @kind.length }
}
