// Returns how many ticks it takes, with no orders, until the crossing is over.
fn Game.watch_to_the_end(edit self) -> Int {
  while not @is_over() { @advance() }
  @parade.clock
}

test "the crossing ends on the tick that the last unit's rear reaches the far bank" {
  // The last rear starts 62 m, 76 m or 104 m from the bridge, and marches 10 cm in each tick.
  (event, ticks) = each((Event.fete, 1220), (Event.market_day, 1360), (Event.carnival, 1640))
  var game = Game.new(event)
  expect game.watch_to_the_end() == ticks
  expect game.parade.procession.units.last()?.rear() == 6000
}

test "a unit that halts with its rear on the deck keeps the crossing open" {
  var game = Game.new(:fete)
  for _ in 0..1219 { game.advance() }
  game.command(:halt)
  for _ in 0..100 { game.advance() }
  expect not game.is_over()
  game.command(:march)
  expect game.watch_to_the_end() == 1320
}

test "time stops once the crossing is over" {
  var game = Game.new(:fete)
  ticks = game.watch_to_the_end()
  game.advance()
  expect game.parade.clock == ticks
}

test "only a unit that can take orders is ever picked" {
  var game = Game.new(:fete)
  game.pick(1)
  for _ in 0..749 { game.advance() }

  // The leader's front is on the far bank, but its rear isn't.
  game.pick(0)
  expect game.picked == 0
  game.advance()
  expect game.picked == 1
  game.pick(each(-1, 0, 5))
  expect game.picked == 1
  _ = game.watch_to_the_end()
  expect game.picked == 4
}
