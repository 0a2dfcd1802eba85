// Takes the whole parade over under one order.
fn crossed(kinds: [Kind], order: Order) -> Parade {
  var parade = Parade.new(kinds)
  for at in 0..kinds.size { parade.command(at, order) }
  while not parade.procession.has_crossed() { parade.advance() }
  parade
}

test "any unit can cross dry by itself, at any pace" {
  expect crossed([each(Kind.all)], each(Order.march, Order.hurry, Order.break_step)).wet_boots()
    == 0
}

test "two floats nose to tail wet the crews between them, even out of step" {
  parade = crossed([:float, :float], :break_step)
  expect parade.wet_ranks == [[false, false, true], [true, true, false]]
  expect parade.wet_boots_in(0) == 10 and parade.wet_boots() == 30
}

test "two floats that are kept apart stay dry" {
  var parade = Parade.new([:float, :float])
  parade.command(1, :halt)
  for _ in 0..60 { parade.advance() }
  parade.command(1, :march)
  while not parade.procession.has_crossed() { parade.advance() }
  expect parade.wet_boots() == 0
}

test "a parade that the ripple wets in step is dry out of step" {
  kinds: List<Kind> = [:band, :dancers, :band, :float]
  expect crossed(kinds, :march).wet_boots() > 0
  expect crossed(kinds, :break_step).wet_boots() == 0
}
