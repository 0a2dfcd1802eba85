// Which screen is showing, and what each key does.
import extra/term_ui as ui
import extra/tui { Frame, Style }
import ./app { App }
import ./board
import ./card
import ./coloring { Coloring }
import ./deck
import ./game { Game }
import ./title
import ./units { Order }

const min_columns = 80
const min_rows = 24

table key_for(order: Order) -> Char {
  :march      => 'm'
  :hurry      => 'h'
  :break_step => 'b'
  :mark_time  => 't'
  :halt       => 's'
}

// This runs again after every key or timer, so the state changes only inside a handler.
pub fn show(edit app: App, coloring: Coloring, is_stalled: Bool) {
  ui.with_size((columns, rows) => {
    if columns < min_columns or rows < min_rows {
      ui.text("The parade is waiting for a window of {min_columns} by {min_rows}. Press q to quit.")
    } else {
      if ui.every("tick", deck.tick) and not is_stalled { app.advance() }
      handle_keys(edit app)
      ui.spacer()
      ui.canvas(height: :fixed(min_rows), (edit frame) => draw(edit frame, app, coloring))
      ui.spacer()
    }
  })

  if is_typed('q') { ui.quit() }
}

// Caps Lock makes no difference.
fn is_typed(key: Char) -> Bool {
  ui.is_pressed(:char(key)) or ui.is_pressed(:char(key.upper_ascii()))
}

fn handle_keys(edit app: App) {
  edit game = app.game else {
    if ui.is_pressed(:up) { app.choose_by(-1) }
    if ui.is_pressed(:down) { app.choose_by(1) }
    if ui.is_pressed(:enter) { app.start() }
    return
  }

  if not game.is_over() {
    handle_orders(edit game)
  } else if is_typed('r') {
    app.start()
  } else if ui.is_pressed(:enter) {
    app.game = none
  }

  if ui.is_pressed(:escape) { app.game = none }
}

fn handle_orders(edit game: Game) {
  if ui.is_pressed(:char(' ')) { game.toggle_pause() }
  if ui.is_pressed(:left) { game.pick(game.picked + 1) }
  if ui.is_pressed(:right) { game.pick(game.picked - 1) }
  for at, digit in "12345678".char_list() {
    if ui.is_pressed(:char(digit)) { game.pick(at) }
  }

  for order in Order.all {
    if is_typed(key_for(order)) { game.command(order) }
  }

  if is_typed('k') { game.take_call() }
}

fn draw(edit frame: Frame, app: App, coloring: Coloring) {
  last_row = min_rows - 1
  game = app.game else {
    title.draw(edit frame, app, coloring)
    return put_keys(edit frame, last_row, [("↑ ↓", "choose"), ("Enter", "start"), ("q", "quit")])
  }

  board.draw(edit frame, game, coloring)
  if game.is_over() {
    card.draw(edit frame, game)
    put_keys(edit frame, last_row, [("r", "try again"), ("Enter", "menu"), ("q", "quit")])
  } else {
    orders = Order.all.map(order => ("{key_for(order)}", "{order.title}"))
    put_keys(edit frame, last_row - 1, orders + [("k", "keeper's call")])
    put_keys(edit frame, last_row, [
      ("← → 1-{game.parade.procession.units.size}", "pick a unit"),
      ("Space", if game.is_paused { "go on" } else { "pause" }),
      ("Esc", "menu"),
      ("q", "quit"),
    ])
  }
}

// Centres a row of keys, each with what it does.
fn put_keys(edit frame: Frame, row: Int, keys: [(Text, Text)]) {
  width = keys.sum(((key, action)) => key.char_count() + action.char_count() + 4) - 3
  frame.put((frame.columns - width) / 2, row, "", Style {})
  for (key, action) in keys {
    frame.append(key, Style { color: :yellow, bold: true })
    frame.append(" {action}   ", Style { dim: true })
  }
}
