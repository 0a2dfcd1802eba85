import ./crossings { Move, Playable, game_at, parade_at }
import ./game { Game }
import ./programme { Event }
import ./units { Order }

fn called(event: Event, time: Duration) -> Text { "{call(parade_at(event, time))}" }

test called {
  :fete, 0s        => "All march."
  :fete, 16s       => "All march."
  :fete, 17s       => "All break step."
  :fete, 18s       => "Halt 3 and all behind. The rest break step."
  :fete, 22s       => "All break step."
  :market_day, 26s => "Halt 3 and all behind. The rest break step. Some will get wet."
  :market_day, 38s => "All break step."
}

// Returns the dry boots that these orders wet in 9 seconds, and those that they bring within 2 cm.
fn model_outcome(take parade: Parade, orders: [Order]) -> (Int, Int) {
  was_wet = copy parade.wet_ranks
  var boots = Map<(Int, Int), Int>(), lowest = Map<(Int, Int), F64>()
  for at, order in orders { parade.command(at, order) }
  for _ in 0..180 {
    parade.advance()
    for at, unit in parade.procession.units {
      for rank in 0..3 {
        if was_wet[at][rank] { continue }
        boots[(at, rank)] = match unit.kind {
          :band => 12
          :float => 10
          :dancers => 8
        }

        edit height = lowest.get_or_insert((at, rank), 1000.0)
        height = min(height, parade.deck.height(unit.rank_column(rank)))
      }
    }
  }

  var wetted = 0, near = 0
  for key, height in lowest {
    if height < 0.0 { wetted += boots[key] }
    if height < 2.0 { near += boots[key] }
  }

  (wetted, near)
}

// Works out the call again from NOTES.md and README.md, with its words and its orders.
fn model_call(parade: Parade) -> (Text, List<Order>) {
  units = parade.procession.units
  var options: List<(Text, List<Order>)> = [
    ("All march.", List.filled(units.size, Order.march)),
    ("All break step.", List.filled(units.size, Order.break_step)),
  ]

  for at, unit in reverse units {
    if unit.kind is :float and units[..at].any(ahead => ahead.rear() < 6000) {
      orders = List.filled(at, Order.break_step) + List.filled(units.size - at, Order.halt)
      options.push(("Halt {at + 1} and all behind. The rest break step.", orders))
    }
  }

  outcomes = options.map(((_, orders)) => model_outcome(parade, orders))
  (wetted, _, place) =
    List.filled_by(options.size, at => (outcomes[at].0, outcomes[at].1, at)).sorted()[0]
  (words, orders) = options[place]
  (if wetted > 0 { "{words} Some will get wet." } else { words }, orders)
}

fn Call.spelled_out(self, parade: Parade) -> (Text, List<Order>) {
  ("{self}", List.filled_by(parade.procession.units.size, at => @plan.order_for(at)))
}

fn check_call(parade: Parade) {
  expect call(parade).spelled_out(parade) == model_call(parade)
}

test "the call agrees with a plain model all through a crossing" {
  var parade = Parade.new(each(Event.all).lineup())
  while not parade.procession.has_crossed() {
    check_call(parade)
    parade.play_for(1s)
  }
}

test "the call agrees with a plain model after any orders" (event: Event, moves: List<Move>) {
  var parade = parade_at(event, 20s)
  for move in moves.first_items(7) {
    parade.play_move(move)
    check_call(parade)
  }
}

// Presses k in a copy of the game, and watches for 9 seconds.
fn check_taking_the_call(take game: Game) {
  (_, driest) = model_call(game.parade)
  (fewest, _) = model_outcome(game.parade, driest)
  was_warned = "{game.call}".contains("Some will get wet.")
  game.take_call()
  (wetted, _) = model_outcome(game.parade, [])
  expect wetted <= fewest and was_warned == (wetted > 0)
}

test "whenever the call is taken, no plan is drier, and boots get wet just if it warned" (
  event: Event,
  moves: List<Move>,
) {
  var game = game_at(event, 20s)
  for move in moves.first_items(6) {
    game.play_move(move)
    check_taking_the_call(game)
  }
}

// Works out from the same rules what a tick leaves of the call that had these words and orders.
fn model_next_call(parade: Parade, words: Str, orders: List<Order>) -> (Text, List<Order>) {
  fresh = model_call(parade)
  (wetted, _) = model_outcome(parade, orders)
  if parade.clock % 20 == 0 or model_outcome(parade, fresh.1).0 < wetted { return fresh }
  warning = " Some will get wet."
  (words.trim_suffix(warning) + if wetted > 0 { warning } else { "" }, orders)
}

test "at every tick of a crossing, the call is kept or changed as a plain model says" {
  set_time_limit(120s)
  var game = Game.new(each(Event.all))
  while not game.is_over() {
    (words, orders) = game.call.spelled_out(game.parade)
    game.advance()
    expect game.call.spelled_out(game.parade) == model_next_call(game.parade, words, orders)
  }
}

test "a halt that wets nobody is kept, even once the unit ahead has crossed" {
  var parade = Parade.new([:dancers, :float])
  Plan.all_break_step.give_orders(edit parade)
  while not parade.procession.units[0].has_crossed() { parade.advance() }
  halt = Call { plan: :halt_from(1), wets_boots: false }
  expect not plans.worth_trying(parade.procession.units).has(halt.plan)
    and halt.judged_again(parade) == halt
}
