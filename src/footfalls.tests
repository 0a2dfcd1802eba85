import ./deck { Deck, column_count }
import ./units { Kind }

// Returns the deck after a band has stood on it for long enough to settle.
fn under_halted_band(front: Int) -> Deck {
  var deck = Deck.new()
  _ = deck.shake(Unit { kind: :band, front, order: :halt }, 2000)
  deck
}

// Holds a unit in one place, and returns the deck's top speed during the last second.
fn Deck.shake(edit self, unit: Unit, ticks: Size) -> F64 {
  var fastest = 0.0
  for clock in 0..ticks {
    @advance(forces([unit], clock))
    if clock >= ticks - 20 { fastest = max(fastest, @top_speed()) }
  }

  fastest
}

fn band(order: Order) -> Unit { Unit { kind: :band, front: 1700, order } }

test "halted units press with their weight and no more" {
  units = [
    Unit { kind: :float, front: 2700, order: :halt },
    Unit { kind: :band, front: 1400, order: :halt },
  ]
  expect forces(units, each(0..20))[..6] == [0.0, 666.0, 534.0, 2250.0, 2250.0, 900.0]
}

// Returns how far the unit's total force swings above its weight, at the most.
fn hardest_stamp(unit: Unit) -> F64 {
  var hardest = 0.0
  for clock in 0..420 {
    var total = 0.0
    for force in forces([unit], clock) { total += force }
    hardest = max(hardest, total - F64(unit.kind.weight))
  }

  hardest
}

test "a hurry stamps half as hard again as a march, and marking time just as hard" {
  (kind, marching) = each((Kind.band, 550.0), (Kind.float, 150.0), (Kind.dancers, 650.0))
  (order, times) = each((Order.march, 1.0), (Order.mark_time, 1.0), (Order.hurry, 1.5))
  expect (hardest_stamp(Unit { kind, front: 1700, order }) - times * marching).abs() < 0.001
}

test "a stride takes a second at a march, and 0.7 s at a hurry" {
  (order, ticks) = each((Order.march, 20), (Order.mark_time, 20), (Order.hurry, 14))
  for rank in 0..rank_count {
    for clock in 0..60 {
      expect (tread(order, rank, clock) > 0.999) == (clock % ticks == 0)
    }
  }
}

test "out of step, the three ranks land together only once in ten seconds" {
  for clock in 1..=200 {
    expect not [0, 1, 2].all(rank => tread(:break_step, rank, clock) > 0.999)
  }
}

test "neither weight nor stamping reaches a pontoon that the unit isn't over" {
  (kind, order) = (each(Kind.all), each(Order.all))
  for front in -100..7300 by 50 {
    for pontoon, force in forces([Unit { kind, front, order }], 0) {
      is_beneath = front > 500 * pontoon and front - kind.length < 500 * (pontoon + 1)
      expect (force != 0.0) == is_beneath
    }
  }
}

test "the forces of several units add up" (orders: [Order; 3], shift: u8, clock: u8) {
  units = [
    Unit { kind: :float, front: 6000 + shift, order: orders[0] },
    Unit { kind: :band, front: 4700 + shift, order: orders[1] },
    Unit { kind: :dancers, front: 3700 + shift, order: orders[2] },
  ]

  for pontoon, together in forces(units, clock) {
    var apart = 0.0
    for unit in units { apart += forces([unit], clock)[pontoon] }
    expect (together - apart).abs() < 0.001
  }
}

test "footfalls neither add weight nor take it away" {
  (kind, order) = (each(Kind.all), each(Order.all))
  var total = 0.0
  for clock in 0..420 {  // This is a whole number of every stride.
    for force in forces([Unit { kind, front: 1700, order }], clock) { total += force }
  }

  expect (total / 420.0 - F64(kind.weight)).abs() < 0.001
}

test "a regular beat builds a ripple over several seconds" {
  order = each(Order.march, Order.mark_time)
  var deck = under_halted_band(1700)
  early = deck.shake(band(order), 20)
  expect deck.shake(band(order), 200) > 2.0 * early
}

test "the ripple travels to the far end of the deck" {
  var deck = under_halted_band(1700), levels = Set<Int>()
  for clock in 0..300 {
    deck.advance(forces([band(:mark_time)], clock))
    levels.add(deck.level(column_count - 8))
    if clock == 30 { expect levels.size == 1 }
  }

  expect levels.size >= 3
}

test "breaking step or halting lets the ripple die" {
  var deck = under_halted_band(1700)
  built = deck.shake(band(:march), 300)
  expect deck.shake(band(each(Order.break_step, Order.halt)), 300) < built / 4.0
}
