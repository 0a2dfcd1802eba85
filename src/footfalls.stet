// The forces that the units put on the pontoons: their weight, and the beat of their feet.
import math { tau }
import ./deck { Forces }
import ./units { Order, Rank, Unit, rank_count }
import ./weight { Load, pontoon_count }

// The ticks in one stride. Units that are in step all follow one drum, so their forces add up. Out
// of step, each rank has a rhythm of its own, which is too quick for the pontoons to follow.
table stride_ticks(order: Order, rank: Rank) -> Int? {
  :march or :mark_time | _ => 20
  :hurry               | _ => 14
  :break_step          | 0 => 7
  :break_step          | 1 => 6
  :break_step          | _ => 5
  :halt                | _ => none
}

// Returns how hard a rank is treading, from 1 as its feet land to -1 as they're highest.
pub fn tread(order: Order, rank: Rank, clock: Size) -> F64 {
  ticks = stride_ticks(order, rank) else return 0.0
  (tau * F64(clock % ticks) / F64(ticks)).cos()
}

// Returns the part of the unit's stamp that it's adding to its weight. It averages 0 over time.
fn beat(order: Order, clock: Size) -> F64 {
  var total = 0.0
  for rank in 0..rank_count { total += tread(order, rank, clock) }
  vigour = if order is :hurry { 1.5 } else { 1.0 }
  vigour * total / F64(rank_count)
}

// Returns the kilograms that rest on each pontoon.
pub fn weights(units: [Unit]) -> weight.Shares {
  claim weight.carries(result, units.map(unit => unit.load()))

  // While every unit is wholly on the bridge, the pontoons carry every kilogram of them. This
  // follows from the claim above, but stays because it needs no spec function to be right.
  claim if units.all(unit => unit.kind.length <= unit.front <= weight.bridge_length) {
    result.sum() == units.sum(unit => unit.kind.weight)
  }

  weight.combined(units.map(unit => unit.load()))
}

// Returns what the units' feet add to each pontoon's load at this moment, or take from it.
fn stamping(units: [Unit], clock: Size) -> Forces {
  claim if units.all(unit => unit.order is :halt) {
    every force in result { force == 0.0 }
  }

  var totals = [0.0; pontoon_count]
  for unit in units {
    strength = beat(unit.order, clock)
    stamp = Load { ..unit.load(), weight: unit.kind.stamp }
    for pontoon, share in stamp.shares() { totals[pontoon] += F64(share) * strength }
  }

  totals
}

pub fn forces(units: [Unit], clock: Size) -> Forces {
  // Each pontoon is pressed by the whole of its load, whatever the feet are doing.
  claim every pontoon in 0..pontoon_count {
    identical(result[pontoon], F64(weights(units)[pontoon]) + stamping(units, clock)[pontoon])
  }

  (loads, stamps) = (weights(units), stamping(units, clock))
  var totals = [0.0; pontoon_count]
  for pontoon in 0..pontoon_count { totals[pontoon] = F64(loads[pontoon]) + stamps[pontoon] }
  totals
}
