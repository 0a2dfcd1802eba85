// The kinds of unit in a parade, and the orders that they take.
import ./weight { Kilograms, Length, Load, bridge_length, metre }

// `stamp` is the force of the unit's footfalls when it marches. Dancers are light but land hard,
// and a float rolls on wheels, so only its crew tread the deck.
pub table Kind | title: Str | weight: Kilograms | length: Length | stamp: Kilograms {
  band         | "Band"     | 1500              | 9 * metre      | 300
  float        | "Float"    | 5000              | 12 * metre     | 60
  dancers      | "Dancers"  | 600               | 9 * metre      | 380
}

// Centimetres in one tick.
pub type Pace = Int where 0 <= it <= metre

pub table Order | title: Str   | pace: Pace {
  march         | "March"      | 10
  hurry         | "Hurry"      | 16
  break_step    | "Break step" | 8
  mark_time     | "Mark time"  | 0
  halt          | "Halt"       | 0
}

pub data Unit { kind: Kind, front: Int, order: Order = :march }

pub fn Unit.rear(self) -> Int { @front - @kind.length }

pub fn Unit.has_crossed(self) -> Bool { @rear() >= bridge_length }

pub fn Unit.load(self) -> Load {
  Load { weight: @kind.weight, rear: @rear(), length: @kind.length }
}
