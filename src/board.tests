import extra/tui { Color }
import ./crossings { Move, Playable, game_at }
import ./programme { Event }
import ./units { Order, Unit }

fn drawn(game: Game, columns: Int = 80) -> Frame {
  var frame = Frame.new((columns, 24))
  draw(edit frame, game, :color)
  frame
}

// Returns the text in this many cells of a row, without the spaces around it.
fn text_at(frame: Frame, column: Int, row: Int, width: Int) -> Text {
  var text = ""
  for glyph in frame.text()
      .lines()[row]
      .pad_end(frame.columns)
      .char_list()[column..column + width] {
    text.push_char(glyph)
  }

  text.trim()
}

// Works out a pontoon's load from the rule alone, a centimetre at a time.
fn kilograms_above(pontoon: Int, units: [Unit]) -> F64 {
  var total = 0.0
  for unit in units {
    for _ in max(500 * pontoon, unit.front - unit.kind.length)..min(
      500 * pontoon + 500,
      unit.front,
    ) {
      total += F64(unit.kind.weight) / F64(unit.kind.length)
    }
  }

  total
}

test "the figure under each tank is the weight that's above it, all through a crossing" {
  var game = Game.new(each(Event.all))
  columns = each(80, 133)
  while not game.is_over() {
    game.play_for(650ms)
    frame = drawn(game, columns)
    for pontoon in 0..12 {
      figure = text_at(frame, scene.bridge_x(columns) + 5 * pontoon + 1, loads_row, 3)
      shown = figure.to_float() else panic("there's no figure under a tank")

      // A figure is rounded to 100 kg, and the share of each of two units to 1 kg.
      expect (1000.0 * shown - kilograms_above(pontoon, game.parade.procession.units)).abs() < 52.0
    }
  }
}

test "a full bridge shows a load on every pontoon" {
  var game = game_at(:carnival, 33.5s)
  expect text_at(drawn(game), 0, loads_row, 80)
    == "Load, tonnes   1.4  2.3  1.8  0.5  0.7  1.4  2.3  1.8  0.3  0.4  0.4  0.7"
}

// The scene's own tests read the deck and the boots back from its colours.
test "below the units' tags, the board shows the scene just as it's painted" {
  var game = Game.new(:carnival)
  columns = each(80, 133)
  while not game.is_over() {
    game.play_for(650ms)
    var alone = Frame.new((columns, scene.rows))
    scene.draw(game.parade, columns, :color).put(edit alone, 0)
    expect drawn(game, columns).runs()[3..15] == alone.runs()[2..]
  }
}

test "the heading has the marks and the wet boots so far" {
  var game = game_at(:fete, 18s)
  expect text_at(drawn(game), 0, 0, 80).words().list().join(" ")
    == "Village Fête Tight ranks 5 Steady marching 9 Wet boots 0"
  game.play_for(43s)
  expect text_at(drawn(game), 0, 0, 80).ends_with("Wet boots 62")
}

// Returns this line of each unit's panel, the leader's first.
fn panel_lines(game: Game, line: Int) -> List<Text> {
  // The panels are 10 columns each, and are centred on a screen of 80, with the leader's on the
  // right.
  (frame, right_edge) = (drawn(game), (80 + 10 * game.unit_count()) / 2)
  List.filled_by(game.unit_count(), at => {
    text_at(frame, right_edge - 10 * (at + 1), panels_row + line, 10)
  })
}

fn gaps(game: Game) -> List<Text> { panel_lines(game, 2) }

fn forecasts(game: Game) -> List<Text> { panel_lines(game, 4) }

test "each unit's panel has its order, its gap, and its weight or its wet boots" {
  var game = game_at(:fete, 40s)
  game.give_order(4, :halt)
  game.play_for(2.25s)
  lines = [0, 1, 2, 3].map(line => panel_lines(game, line))
  panels = List.filled_by(5, at => lines.map(line => line[at]).join("/"))
  expect panels == [
    "1 Band/across//1.2 t",
    "2 Dancers/march/gap 2 m/8 wet",
    "3 Float/march/gap 2 m/30 wet",
    "4 Band/march/gap 2 m/24 wet",
    "5 Dancers/halt/gap 7 m/0.7 t",
  ]
}

test "a unit is no longer shown as held up once the one ahead marches on" {
  var game = Game.new(:fete)
  game.command(:mark_time)
  game.play_for(1s)
  expect gaps(game)[1] == "held up"
  game.command(:march)
  game.play_for(10s)
  expect gaps(game)[1] == "gap 1 m"
}

test "under any orders, the units shown as held up are those that then fall short of their pace" (
  event: Event,
  moves: List<Move>,
) {
  var game = Game.new(event)
  for move in moves.first_items(12) {
    game.play_move(move)
    if game.is_over() { break }
    (shown, before) = (gaps(game), copy game.parade.procession.units)
    game.advance()
    for at, unit in before {
      if unit.has_crossed() { continue }
      is_short = game.parade.procession.units[at].front - unit.front < unit.order.pace
      expect (shown[at] == "held up") == is_short
    }
  }
}

test "the panels say who will get wet at the fête, and when" {
  var game = game_at(:fete, 21s)
  expect forecasts(game) == ["", "", "", "", ""]
  game.play_for(1s)
  expect forecasts(game) == ["", "", "wet in 9s", "", ""]
  game.play_for(8s)
  expect forecasts(game) == ["", "wet in 8s", "wet in 1s", "wet in 5s", ""]
}

test "during a pause, the forecast follows each order at once" {
  var game = game_at(:fete, 22s)
  game.toggle_pause()
  game.give_order(4, :break_step)
  expect forecasts(game) == ["", "", "", "", ""]
  game.command(:march)
  expect forecasts(game) == ["", "", "wet in 9s", "", ""]
  game.give_order(2, :halt)
  expect forecasts(game)[2] == "wet in 3s"
}

test "each of eight panels shows its own unit's forecast, all through a crossing" {
  var game = Game.new(:carnival)
  while not game.is_over() {
    game.play_for(650ms)
    expect forecasts(game) == forecast.seconds_until_wet(game.parade).map(due => {
      if due is some(seconds) { "wet in {seconds}s" } else { "" }
    })
  }
}

test "a unit's wet boots stay in view beside its forecast" {
  var game = game_at(:market_day, 26s)
  expect panel_lines(game, 3)[2..5] == ["10 wet", "20 wet", "1.2 t"]
  expect forecasts(game)[2..5] == ["wet in 2s", "wet in 8s", "wet in 9s"]
}

// Returns the words of the call, and whether it stands out or is faint.
fn shown_call(game: Game) -> (Text, Bool) {
  run = drawn(game).runs()[call_row].first_where(run => run.text.contains("Keeper:"))
    else panic("there's no call")
  stands_out = run.text.contains(">>")
  expect run.style.bold == stands_out and run.style.dim != stands_out
  (run.text.replace("Keeper:", "").replace(">>", "").trim(), stands_out)
}

test "the call at the fête is faint until the keeper wants another order, at a whole second" {
  var game = Game.new(:fete)
  while game.parade.clock < 380 {
    expect shown_call(game) == match game.parade.clock / 20 {
      17 => ("All break step.", true)
      18 => ("Halt 3 and all behind. The rest break step.", true)
      else => ("All march.", false)
    }

    game.advance()
  }
}

fn fete_call_at(time: Duration) -> (Text, Bool) { shown_call(game_at(:fete, time)) }

test fete_call_at {
  16.95s => ("All march.", false)
  17s    => ("All break step.", true)
  21.2s  => ("Halt 3 and all behind. The rest break step.", true)
  21.25s => ("All march.", false)
  21.5s  => ("All march.", false)
  21.95s => ("All break step.", true)
  23.75s => ("All break step.", true)
  23.8s  => ("Halt 3 and all behind. The rest break step.", true)
  29.05s => ("All break step.", true)
  29.1s  => ("All break step. Some will get wet.", true)
  29.2s  => ("All break step. Some will get wet.", true)
  29.25s => ("Halt 3 and all behind. The rest break step. Some will get wet.", true)
  29.75s => ("Halt 3 and all behind. The rest break step. Some will get wet.", true)
}

test "a call gains its warning in the middle of a second, when no plan is drier" {
  game = game_at(:fete, each(21.7s, 21.75s, 21.8s, 21.85s, 21.9s))
  expect shown_call(game) == ("All march. Some will get wet.", false)
  expect forecasts(game) == ["", "", "wet in 9s", "", ""]
}

test "a call that's made in the middle of a second can be taken during a pause" {
  var game = game_at(:fete, 23.8s)
  game.toggle_pause()
  game.take_call()
  expect panel_lines(game, 1) == ["break", "break", "halt", "halt", "halt"]
  expect forecasts(game) == ["", "", "", "", ""]
}

test "the call stays through a pause and any orders, and is faint just while they all match it" {
  var game = game_at(:fete, 22s)
  game.toggle_pause()
  for (at, order) in [(4, Order.break_step), (4, :march), (2, :halt)] {
    game.give_order(at, order)
    game.play_for(1s)
    expect shown_call(game) == ("All break step.", true)
  }

  for at in 0..5 {
    expect shown_call(game).1
    game.give_order(at, :break_step)
  }

  expect shown_call(game) == ("All break step.", false)
}

test "the longest call fits, and hides neither the gauge nor a notice" {
  var game = game_at(:market_day, 26.5s)
  longest = "Halt 3 and all behind. The rest break step. Some will get wet."
  expect shown_call(game).0 == longest
  expect text_at(drawn(game), 0, ripple_row, 80) == "Ripple ■■■■■■■■■■··  The deck is under water!"
  game.toggle_pause()
  expect shown_call(game).0 == longest
  expect text_at(drawn(game), 0, ripple_row, 80)
    == "Ripple ■■■■■■■■■■··  Paused. You can still give orders."
}

test "water on any part of the deck is warned of, and nothing else is" {
  var game = Game.new(each(Event.all)), floods = 0
  while not game.is_over() {
    game.advance()
    is_flooded =
      List.filled_by(60, column => game.parade.deck.level(column)).any(level => level < 0)
    var frame = Frame.new((80, 24))
    draw_ripple(edit frame, game)
    expect text_at(frame, 22, ripple_row, 58)
      == if is_flooded { "The deck is under water!" } else { "" }
    if is_flooded { floods += 1 }
  }

  expect floods > 0
}

test "each unit's tag is over its middle" {
  var game = game_at(:fete, 18s)

  // The band is from 21 m to 30 m along the bridge, which starts in column 15.
  expect text_at(drawn(game), 15 + 21, tags_row, 9) == "1 march"
}

test "the gauge is green until it's half full, which is when the ripple is strong" {
  var game = Game.new(:fete)
  for _ in 0..100 {
    game.play_for(250ms)
    runs = drawn(game).runs()[ripple_row]
    bar = runs.first_where(run => run.text.contains("■")) else continue
    is_strong = game.parade.deck.ripple >= 80.0
    expect (bar.text.char_count() >= 6) == is_strong and (bar.style.color != :green) == is_strong
  }
}

test "a gap is green while it earns full marks, and red once it earns none" {
  described = [100, 101, 300, 301, 1299, 1300, 9900, 9901].map(gap => {
    (text, style) = describe_gap(gap)
    (text, style.color)
  })

  expected: List<(Text, Color)> = [
    ("gap 1 m", :green),
    ("gap 2 m", :green),
    ("gap 3 m", :green),
    ("gap 4 m", :yellow),
    ("gap 13 m", :yellow),
    ("gap 13 m", :red),
    ("gap 99 m", :red),
    ("far back", :red),
  ]

  expect described == expected
}
