import ./programme { Event }

// Takes the whole parade over under one order.
fn crossed(kinds: [Kind], order: Order) -> Parade {
  var parade = Parade.new(kinds)
  for at in 0..kinds.size { parade.command(at, order) }
  while not parade.procession.has_crossed() { parade.advance() }
  parade
}

test "any unit can cross dry by itself, at any pace" {
  expect crossed([each(Kind.all)], each(Order.march, Order.hurry, Order.break_step)).wet_boots()
    == 0
}

test "two floats nose to tail wet the crews between them, even out of step" {
  parade = crossed([:float, :float], :break_step)
  expect parade.wet_ranks == [[false, false, true], [true, true, false]]
  expect parade.wet_boots_in(0) == 10 and parade.wet_boots() == 30
}

test "two floats that are kept apart stay dry" {
  var parade = Parade.new([:float, :float])
  parade.command(1, :halt)
  for _ in 0..60 { parade.advance() }
  parade.command(1, :march)
  while not parade.procession.has_crossed() { parade.advance() }
  expect parade.wet_boots() == 0
}

test "a parade that the ripple wets in step is dry out of step" {
  kinds: List<Kind> = [:band, :dancers, :band, :float]
  expect crossed(kinds, :march).wet_boots() > 0
  expect crossed(kinds, :break_step).wet_boots() == 0
}

test "any orders end in a card, and the count of wet boots never falls" (
  event: Event,
  orders: List<(u8, Order, u8)>,
) {
  kinds = event.lineup()
  var parade = Parade.new(kinds), wet_boots = 0
  for (choice, order, ticks) in orders.first_items(20) {
    parade.command(choice % kinds.size, order)
    for _ in 0..ticks { parade.advance() }
    expect parade.card().wet_boots >= wet_boots
    wet_boots = parade.card().wet_boots
  }

  for at in 0..kinds.size { parade.command(at, :march) }
  while not parade.procession.has_crossed() { parade.advance() }
  card = parade.card()
  expect wet_boots <= card.wet_boots <= kinds.sum(kind => 6 * Int(kind.abreast))
  expect card.score() <= 100 - card.wet_boots
}

test "a full bridge that marks time for an hour shakes no harder than after two minutes" {
  var parade = Parade.new(Event.carnival.lineup())
  for _ in 0..650 { parade.advance() }
  parade.command(0, :mark_time)
  for _ in 0..2400 { parade.advance() }
  early = parade.deck.ripple
  for _ in 0..72_000 { parade.advance() }
  expect (parade.deck.ripple - early).abs() < 0.01
}

test "a unit that's held up keeps stamping" {
  ripples = [Order.march, Order.halt].map(order => {
    var parade = Parade.new([:band, :band])
    for _ in 0..400 { parade.advance() }
    parade.command(0, :halt)
    for _ in 0..20 { parade.advance() }
    parade.command(1, order)
    for _ in 0..1200 { parade.advance() }
    expect parade.procession.gap_ahead(1) == 100
    parade.deck.ripple
  })

  expect ripples[0] > 20.0 and ripples[1] < 1.0
}

test "a wet rank is 12 boots in a band, 10 in a float's crew and 8 among dancers" {
  var parade = Parade.new([:band, :float, :dancers])
  (at, boots) = each((0, 12), (1, 10), (2, 8))
  parade.wet_ranks[at][each(0..rank_count)] = true
  expect parade.wet_boots_in(at) == boots and parade.card().wet_boots == boots
  parade.wet_ranks[at] = [true, true, true]
  expect parade.card().score() == -3 * boots
}

test "a parade with no gaps to judge gets a card too" {
  expect crossed([], :march).card() == Card { tight_ranks: 0, steady_marching: 0, wet_boots: 0 }
  expect crossed([:band], :march).card()
    == Card { tight_ranks: 0, steady_marching: 50, wet_boots: 0 }
}
