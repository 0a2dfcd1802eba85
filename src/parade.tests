import ./crossings { Move, Playable, parade_at }
import ./programme { Event }

test "any unit can cross dry by itself, at any pace" {
  order = each(Order.march, Order.hurry, Order.break_step)
  expect Parade.new([each(Kind.all)]).crossed_under(order).wet_boots() == 0
}

test "two floats nose to tail wet the crews between them, even out of step" {
  parade = Parade.new([:float, :float]).crossed_under(:break_step)
  expect parade.wet_ranks == [[false, false, true], [true, true, false]]
  expect parade.unit_wet_boots(0) == 10 and parade.wet_boots() == 30
}

test "two floats that are kept apart stay dry" {
  var parade = Parade.new([:float, :float])
  parade.command(1, :halt)
  parade.play_for(3s)
  parade.command(1, :march)
  parade.play_to_the_end()
  expect parade.wet_boots() == 0
}

test "a parade that the ripple wets in step is dry out of step" {
  kinds: List<Kind> = [:band, :dancers, :band, :float]
  expect Parade.new(kinds).crossed_under(:march).wet_boots() > 0
  expect Parade.new(kinds).crossed_under(:break_step).wet_boots() == 0
}

test "any orders end in a card, and the count of wet boots never falls" (
  event: Event,
  moves: List<Move>,
) {
  kinds = event.lineup()
  var parade = Parade.new(kinds), wet_boots = 0
  for move in moves.first_items(21) {
    parade.play_move(move)
    expect parade.card().wet_boots >= wet_boots
    wet_boots = parade.card().wet_boots
  }

  parade.order_all(:march)
  parade.play_to_the_end()
  card = parade.card()
  expect wet_boots <= card.wet_boots <= kinds.sum(kind => 6 * Int(kind.abreast))
  expect card.score() <= 100 - card.wet_boots
}

test "a full bridge that marks time for an hour shakes no harder than after two minutes" {
  var parade = parade_at(:carnival, 32.5s)
  parade.command(0, :mark_time)
  parade.play_for(2m)
  early = parade.deck.ripple
  parade.play_for(1h)
  expect (parade.deck.ripple - early).abs() < 0.01
}

test "a unit that's held up keeps stamping" {
  ripples = [Order.march, Order.halt].map(order => {
    var parade = Parade.new([:band, :band])
    parade.play_for(20s)
    parade.command(0, :halt)
    parade.play_for(1s)
    parade.command(1, order)
    parade.play_for(60s)
    expect parade.procession.gap_ahead(1) == 100
    parade.deck.ripple
  })

  expect ripples[0] > 20.0 and ripples[1] < 1.0
}

test "a wet rank is 12 boots in a band, 10 in a float's crew and 8 among dancers" {
  var parade = Parade.new([:band, :float, :dancers])
  (at, boots) = each((0, 12), (1, 10), (2, 8))
  parade.wet_ranks[at][each(0..rank_count)] = true
  expect parade.unit_wet_boots(at) == boots and parade.card().wet_boots == boots
  parade.wet_ranks[at] = [true, true, true]
  expect parade.card().score() == -3 * boots
}

test "a parade with no gaps to judge gets a card too" {
  expect Parade.new([]).crossed_under(:march).card()
    == Card { tight_ranks: 0, steady_marching: 0, wet_boots: 0 }
  expect Parade.new([:band]).crossed_under(:march).card()
    == Card { tight_ranks: 0, steady_marching: 50, wet_boots: 0 }
}
