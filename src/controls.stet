// What each key does, and the hints at the foot of the screen that say so.
import extra/term_ui as ui
import extra/tui { Frame, Style }
import ./app { App }
import ./game { Game }
import ./units { Order }

table key_for(order: Order) -> Char {
  :march      => 'm'
  :hurry      => 'h'
  :break_step => 'b'
  :mark_time  => 't'
  :halt       => 's'
}

// Caps Lock makes no difference.
fn is_typed(key: Char) -> Bool {
  ui.is_pressed(:char(key)) or ui.is_pressed(:char(key.upper_ascii()))
}

// This is apart from the other keys, since it works even in a window that's too small.
pub fn handle_quit() {
  if is_typed('q') { ui.quit() }
}

pub fn handle_keys(edit app: App) {
  edit game = app.game else {
    if ui.is_pressed(:up) { app.choose_by(-1) }
    if ui.is_pressed(:down) { app.choose_by(1) }
    if ui.is_pressed(:enter) { app.start() }
    return
  }

  if not game.is_over() {
    handle_orders(edit game)
  } else if is_typed('r') {
    app.start()
  } else if ui.is_pressed(:enter) {
    app.game = none
  }

  if ui.is_pressed(:escape) { app.game = none }
}

fn handle_orders(edit game: Game) {
  if ui.is_pressed(:char(' ')) { game.toggle_pause() }
  if ui.is_pressed(:left) { game.pick(game.picked + 1) }
  if ui.is_pressed(:right) { game.pick(game.picked - 1) }
  for at, digit in "12345678".char_list() {
    if ui.is_pressed(:char(digit)) { game.pick(at) }
  }

  for order in Order.all {
    if is_typed(key_for(order)) { game.command(order) }
  }

  if is_typed('k') { game.take_call() }
}

pub fn draw_hints(edit frame: Frame, app: App) {
  last_row = frame.rows - 1
  game = app.game else {
    put_hints(edit frame, last_row, [("↑ ↓", "choose"), ("Enter", "start"), ("q", "quit")])
    return
  }

  if game.is_over() {
    put_hints(edit frame, last_row, [("r", "try again"), ("Enter", "menu"), ("q", "quit")])
  } else {
    orders = Order.all.map(order => ("{key_for(order)}", "{order.title}"))
    put_hints(edit frame, last_row - 1, orders + [("k", "keeper's call")])
    put_hints(edit frame, last_row, [
      ("← → 1-{game.parade.procession.units.size}", "pick a unit"),
      ("Space", if game.is_paused { "go on" } else { "pause" }),
      ("Esc", "menu"),
      ("q", "quit"),
    ])
  }
}

// Centres a row of keys, each with what it does.
fn put_hints(edit frame: Frame, row: Int, keys: [(Text, Text)]) {
  width = keys.sum(((key, action)) => key.char_count() + action.char_count() + 4) - 3
  frame.put((frame.columns - width) / 2, row, "", Style {})
  for (key, action) in keys {
    frame.append(key, Style { color: :yellow, bold: true })
    frame.append(" {action}   ", Style { dim: true })
  }
}
