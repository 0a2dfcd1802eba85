import ./programme { Event }
import ./units { Kind, Order }

// Returns the different warnings that are given before the first boot is wet, in order.
fn warnings_while_dry(kinds: [Kind]) -> List<Warning> {
  var parade = Parade.new(kinds), warnings = List<Warning>()
  while parade.wet_boots() == 0 and not parade.procession.has_crossed() {
    if for_parade(parade) is some(warning) { warnings.push_unique(warning) }
    parade.advance()
  }

  warnings
}

test "a float by itself needs no warning" { expect warnings_while_dry([:float]).is_empty() }

test "two floats are warned of as soon as the first is on the bridge" {
  expect "{warnings_while_dry([:float, :float])[0]}" == "Floats 1 and 2 are too close. Hold 2 back."
}

test "in every parade, the wave is warned of before it wets a boot" {
  expect warnings_while_dry(each(Event.all).lineup()).has(:rippling)
}

test "floats are warned of while they're under 8 m apart, until the first has crossed" {
  (wait, is_close) = each((59, true), (60, false))
  var parade = Parade.new([:float, :float])
  parade.command(1, :halt)
  for _ in 0..wait { parade.advance() }
  parade.command(1, :march)
  while not parade.procession.has_crossed() {
    parade.advance()
    warning = for_parade(parade)
    if warning == :awash { continue }
    units = parade.procession.units
    expect (warning == :crowded(2)) == (is_close and units[0].front > 0 and units[0].rear() < 6000)
  }
}

test "water on any part of the deck is warned of, ahead of anything else" {
  var parade = Parade.new(each(Event.all).lineup()), floods = 0
  while not parade.procession.has_crossed() {
    parade.advance()
    is_flooded = List.filled_by(60, column => parade.deck.level(column)).any(level => level < 0)
    expect (for_parade(parade) == :awash) == is_flooded
    if is_flooded { floods += 1 }
  }

  expect floods > 0
}

test "a float that has crossed is no reason to hold the next one back" {
  var parade = Parade.new([:float, :float])
  while not parade.procession.units[0].has_crossed() { parade.advance() }
  expect for_parade(parade) is none
}

test "floats are only called too close while the first weighs on the pontoons" (
  kinds: [Kind; 4],
  orders: List<(u8, Order, u8)>,
) {
  var parade = Parade.new([:float, :float] + kinds)
  to_the_end = List.filled_by(6, at => (u8(at), Order.march, u8(255)))
  for (choice, order, ticks) in orders.first_items(8) + to_the_end {
    parade.command(choice % 6, order)
    for _ in 0..ticks {
      parade.advance()
      some(:crowded(number)) = for_parade(parade) else continue
      pair = parade.procession.units[number - 2..number]
      expect pair.all(unit => unit.kind is :float) and pair[0].load().shares().sum() > 0
    }
  }
}
