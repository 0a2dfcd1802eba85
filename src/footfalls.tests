import ./deck { Deck, column_count }

// Returns the deck after a band has stood on it for long enough to settle.
fn under_halted_band(front: Int) -> Deck {
  var deck = Deck.new()
  _ = deck.shake(Unit { kind: :band, front, order: :halt }, 2000)
  deck
}

// Holds a unit in one place, and returns the deck's top speed during the last second.
fn Deck.shake(edit self, unit: Unit, ticks: Size) -> F64 {
  var fastest = 0.0
  for clock in 0..ticks {
    @advance(forces([unit], clock))
    if clock >= ticks - 20 { fastest = max(fastest, @top_speed()) }
  }

  fastest
}

fn band(order: Order) -> Unit { Unit { kind: :band, front: 1700, order } }

test "halted units press with their weight and no more" {
  units = [
    Unit { kind: :float, front: 2700, order: :halt },
    Unit { kind: :band, front: 1400, order: :halt },
  ]
  expect forces(units, each(0..20))[..6] == [0.0, 666.0, 534.0, 2250.0, 2250.0, 900.0]
}

test "footfalls neither add weight nor take it away" {
  order = each(Order.all)
  var total = 0.0
  for clock in 0..420 {  // This is a whole number of every stride.
    for force in forces([band(order)], clock) { total += force }
  }

  expect (total / 420.0 - 1200.0).abs() < 0.001
}

test "a regular beat builds a ripple over several seconds" {
  order = each(Order.march, Order.mark_time)
  var deck = under_halted_band(1700)
  early = deck.shake(band(order), 20)
  expect deck.shake(band(order), 200) > 2.0 * early
}

test "the ripple travels to the far end of the deck" {
  var deck = under_halted_band(1700), levels = Set<Int>()
  for clock in 0..300 {
    deck.advance(forces([band(:mark_time)], clock))
    levels.add(deck.level(column_count - 8))
    if clock == 30 { expect levels.size == 1 }
  }

  expect levels.size >= 3
}

test "breaking step or halting lets the ripple die" {
  var deck = under_halted_band(1700)
  built = deck.shake(band(:march), 300)
  expect deck.shake(band(each(Order.break_step, Order.halt)), 300) < built / 4.0
}
