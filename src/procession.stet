// The units in their order of march. Only this module moves them.
import ./units { Kind, Order, Unit }
import ./weight { bridge_length, metre }

// A unit can come no closer than this to the one ahead.
const closest_gap = 1 * metre

const starting_gap = 2 * metre
const starting_line = -6 * metre

// The leader comes first.
pub type Procession { pub readonly units: List<Unit> }
  // No unit ever passes or touches the one ahead.
  claim every at in 1..@units.size {
    @units[at].front + metre <= @units[at - 1].front - @units[at - 1].kind.length
  }

  // A unit that has crossed marches on, so it can't block the far bank.
  claim every unit in @units {
    if unit.front - unit.kind.length >= bridge_length { unit.order is :march }
  }

// Forms the units up on the near bank.
pub fn Procession.new(kinds: [Kind]) -> Procession {
  claim result.units.size == kinds.size
  claim every at, unit in result.units {
    unit.kind == kinds[at] and unit.front < 0 and unit.order is :march
  }

  var units = List<Unit>()
  for kind in kinds {
    front = if units.last() is some(ahead) { ahead.rear() - starting_gap } else { starting_line }
    units.push(Unit { kind, front })
  }

  Procession { units }
}

// Returns the room between this unit and the one ahead, or none for the leader.
pub fn Procession.gap_ahead(self, at: Size) -> Int? {
  require at < @units.size

  if at == 0 { none } else { @units[at - 1].rear() - @units[at].front }
}

pub fn Procession.has_crossed(self) -> Bool { @units.all(unit => unit.has_crossed()) }

// Whether the order reached that unit alone, unless it had crossed, and moved nobody.
pub spec fn is_delivered(order: Order, at: Int, before: [Unit], after: [Unit]) -> Bool {
  after.size == before.size and every other, unit in before {
    after[other]
      == if other == at and unit.front - unit.kind.length < bridge_length {
        Unit { ..unit, order }
      } else {
        unit
      }
  }
}

// Whether each unit went at the pace of its order, as far as the one ahead left it room, and kept
// that order unless it has now crossed.
pub spec fn has_obeyed(before: [Unit], after: [Unit]) -> Bool {
  after.size == before.size and every at, unit in before {
    after[at].kind == unit.kind
      and 0 <= after[at].front - unit.front <= unit.order.pace
      and (after[at].front == unit.front + unit.order.pace
        or (at > 0 and after[at].front + metre == after[at - 1].front - after[at - 1].kind.length))
      and (after[at].order == unit.order or after[at].front - unit.kind.length >= bridge_length)
  }
}

// A unit that has crossed takes no more orders, so that it can't block the far bank.
pub fn Procession.command(edit self, at: Size, order: Order) {
  require at < @units.size
  claim is_delivered(order, at, old @units, @units)

  if not @units[at].has_crossed() { @units[at].order = order }
}

// Moves every unit on by one tick.
pub fn Procession.advance(edit self) {
  claim has_obeyed(old @units, @units)

  // Whatever the paces are, a unit that's told to stand does, and any other moves if it has room.
  claim every at, unit in old @units {
    if unit.order is :halt | :mark_time {
      @units[at].front == unit.front
    } else {
      @units[at].front > unit.front or @gap_ahead(at) == metre
    }
  }

  for at in 0..@units.size {
    pace = @units[at].order.pace
    @units[at].front += if @gap_ahead(at) is some(gap) {
      min(pace, gap - closest_gap)
    } else {
      pace
    }

    if @units[at].has_crossed() { @units[at].order = :march }
  }
}

// Whether the one ahead is about to keep this unit from the pace of its order. The gap alone can't
// say, since a unit can follow right behind another that's just as fast.
pub fn Procession.is_held_up(self, at: Size) -> Bool {
  require at < @units.size

  var next = self
  next.advance()
  next.units[at].front - @units[at].front < @units[at].order.pace
}
