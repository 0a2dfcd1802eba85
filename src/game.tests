import ./crossings { Move, Playable, game_at }

test "the crossing ends on the tick that the last unit's rear reaches the far bank" {
  // The last rear starts 62 m, 76 m or 104 m from the bridge, and marches 10 cm in each tick.
  (event, ticks) = each((Event.fete, 1220), (Event.market_day, 1360), (Event.carnival, 1640))
  var game = Game.new(event)
  game.play_to_the_end()
  expect game.parade.clock == ticks
  expect game.parade.procession.units.last()?.rear() == 6000
}

test "a unit that halts with its rear on the deck keeps the crossing open" {
  var game = game_at(:fete, 60.95s)
  game.command(:halt)
  game.play_for(5s)
  expect not game.is_over()
  game.command(:march)
  game.play_to_the_end()
  expect 50ms * game.parade.clock == 66s
}

test "time stops once the crossing is over" {
  var game = Game.new(:fete)
  game.play_to_the_end()
  ticks = game.parade.clock
  game.advance()
  expect game.parade.clock == ticks
}

test "only a unit that can take orders is ever picked" {
  var game = Game.new(:fete)
  game.pick(1)
  game.play_for(37.45s)

  // The leader's front is on the far bank, but its rear isn't.
  game.pick(0)
  expect game.picked == 0
  game.advance()
  expect game.picked == 1
  game.pick(each(-1, 0, 5))
  expect game.picked == 1
  game.play_to_the_end()
  expect game.picked == 4
}

// Takes the call once a second, this many ticks after the whole second.
fn following_the_keeper(event: Event, delay: Int) -> Game {
  var game = Game.new(event)
  while not game.is_over() {
    expect game.parade.clock < 20 * 180
    if game.parade.clock % 20 == delay { game.take_call() }
    game.advance()
  }

  game
}

// Returns the two marks, the wet boots, the score and the calls that were taken.
fn Game.figures(self) -> [Int; 5] {
  card = @parade.card()
  [card.tight_ranks, card.steady_marching, card.wet_boots, card.score(), @calls_taken]
}

fn figures(event: Event, delay: Int) -> [Int; 5] { following_the_keeper(event, delay).figures() }

test figures {
  :fete, 0        => [50, 28, 0, 78, 2]
  :market_day, 0  => [45, 24, 0, 69, 10]
  :market_day, 15 => [44, 23, 0, 67, 6]
  :carnival, 0    => [45, 20, 0, 65, 8]
  :carnival, 19   => [43, 20, 0, 63, 10]
}

test "the keeper wins gold at the fête, and silver in the other parades" {
  expect Event.all.map(event => following_the_keeper(event, 0).parade.card().prize())
    == [:gold, :silver, :silver]
}

// An order can only be given between two ticks, so these are all the points that there are.
test "taking the call at any fixed point in each second brings every parade over dry" {
  set_time_limit(120s)
  expect following_the_keeper(each(Event.all), each(0..20)).parade.wet_boots() == 0
}

test "taking the call at 21.5 s at the fête changes no order, and wets nobody" {
  var game = game_at(:fete, 21.5s)
  game.take_call()
  game.play_for(9s)
  expect game.parade.wet_boots() == 0
  expect game.calls_taken == 0 and game.parade.procession.units.all(unit => unit.order is :march)
}

test "the carnival comes over dry on this uneven beat" {
  uneven = [
    17.7s,
    18.6s,
    20.7s,
    32.8s,
    34.25s,
    35s,
    36.25s,
    38.2s,
    39.95s,
    70.25s,
    71.8s,
    72.75s,
    73.75s,
    75.8s,
    76.1s,
    78.75s,
  ]

  var game = Game.new(:carnival)
  while not game.is_over() {
    now = 50ms * game.parade.clock
    expect now < 180s
    press =
      uneven.first_where(time => time.seconds() == now.seconds()) else (1s * now.seconds() + 500ms)
    if now == press { game.take_call() }
    game.advance()
  }

  expect game.figures() == [42, 21, 0, 63, 14]
}

test "at the fête, only two of the keeper's calls change anything" {
  var game = Game.new(:fete), taken = List<Text>()
  while not game.is_over() {
    before = copy game.parade.procession.units
    game.take_call()
    if game.parade.procession.units != before { taken.push("{game.parade.clock / 20} {game.call}") }
    game.play_for(1s)
  }

  expect taken == ["17 All break step.", "42 All march."]
}

// A move in which the player may take the call, in place of giving the move's own order.
data Turn { move: Move, takes_call: Bool }

test "a crossing is the same with the keeper as it is with the same orders given one by one" (
  event: Event,
  turns: List<Turn>,
) {
  var game = Game.new(event), alone = Parade.new(event.lineup())
  for turn in turns.first_items(13) {
    for _ in 0..turn.move.ticks_before {
      game.advance()
      if not alone.procession.has_crossed() { alone.advance() }
    }

    if turn.takes_call {
      game.take_call()
      for at in reverse 0..alone.unit_count() { alone.command(at, game.call.plan.order_for(at)) }
    } else {
      game.give_order_of(turn.move)
      alone.command(game.picked, turn.move.order)
    }

    expect game.parade == alone
  }
}
