// The units in their order of march. Only this module moves them.
import ./units { Kind, Order, Unit }
import ./weight { bridge_length, metre }

// A unit that comes this close to the one ahead is held up behind it.
pub const closest_gap = 1 * metre

const starting_gap = 2 * metre
const starting_line = -6 * metre

// The leader comes first.
pub type Procession { pub readonly units: List<Unit> }
  // No unit ever passes or touches the one ahead.
  claim every at in 1..@units.size {
    @units[at].front + metre <= @units[at - 1].front - @units[at - 1].kind.length
  }

// Forms the units up on the near bank.
pub fn Procession.new(kinds: [Kind]) -> Procession {
  var units = List<Unit>()
  for kind in kinds {
    front = if units.last() is some(ahead) { ahead.rear() - starting_gap } else { starting_line }
    units.push(Unit { kind, front })
  }

  Procession { units }
}

// Returns the room between this unit and the one ahead, or none for the leader.
pub fn Procession.gap_ahead(self, at: Size) -> Int? {
  require at < @units.size

  if at == 0 { none } else { @units[at - 1].rear() - @units[at].front }
}

pub fn Procession.has_crossed(self) -> Bool { @units.all(unit => unit.has_crossed()) }

// A unit that has crossed takes no more orders, so that it can't block the far bank.
pub fn Procession.command(edit self, at: Size, order: Order) {
  require at < @units.size

  // The order reaches that unit alone, and moves nobody.
  claim @units.size == old @units.size
  claim every other, before in old @units {
    @units[other]
      == if other == at and before.front - before.kind.length < bridge_length {
        Unit { ..before, order }
      } else {
        before
      }
  }

  if not @units[at].has_crossed() { @units[at].order = order }
}

// Moves every unit on by one tick.
pub fn Procession.advance(edit self) {
  // The same units stay in the same order, and none goes backward or outruns its pace.
  claim @units.size == old @units.size
  claim every at, before in old @units {
    @units[at].kind == before.kind and 0 <= @units[at].front - before.front <= before.order.pace
  }

  // A unit falls short of its pace only if it's right behind another.
  claim every at, before in old @units {
    @units[at].front == before.front + before.order.pace
      or (at > 0 and @units[at].front + metre == @units[at - 1].front - @units[at - 1].kind.length)
  }

  for at in 0..@units.size {
    pace = @units[at].order.pace
    @units[at].front += if @gap_ahead(at) is some(gap) {
      min(pace, gap - closest_gap)
    } else {
      pace
    }

    if @units[at].has_crossed() { @units[at].order = :march }
  }
}
