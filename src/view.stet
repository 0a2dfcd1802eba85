// Which screen is showing, and what each key does.
import extra/term_ui as ui
import extra/tui { Frame, Style }
import ./app { App }
import ./board
import ./card
import ./deck
import ./game { Game }
import ./units { Order }

const min_columns = 80
const min_rows = 24

table key_for(order: Order) -> Char {
  :march      => 'm'
  :hurry      => 'h'
  :break_step => 'b'
  :mark_time  => 't'
  :halt       => 's'
}

// This runs again after every key or timer, so the state changes only inside a handler.
pub fn show(edit app: App) {
  ui.with_size((columns, rows) => {
    if columns < min_columns or rows < min_rows {
      ui.text("The parade is waiting for a window of {min_columns} by {min_rows}. Press q to quit.")
    } else {
      ui.spacer()
      if app.game.is_over() { show_card(edit app.game) } else { play(edit app.game) }
      ui.spacer()
    }
  })

  if is_typed('q') { ui.quit() }
}

// Caps Lock makes no difference.
fn is_typed(key: Char) -> Bool {
  ui.is_pressed(:char(key)) or ui.is_pressed(:char(key.upper_ascii()))
}

fn play(edit game: Game) {
  if ui.every("tick", deck.tick) { game.advance() }
  if ui.is_pressed(:char(' ')) { game.toggle_pause() }
  if ui.is_pressed(:left) { game.pick(game.picked + 1) }
  if ui.is_pressed(:right) { game.pick(game.picked - 1) }
  for at, digit in "12345678".char_list() {
    if ui.is_pressed(:char(digit)) { game.pick(at) }
  }

  for order in Order.all {
    if is_typed(key_for(order)) { game.command(order) }
  }

  ui.canvas(height: :fixed(min_rows), (edit frame) => {
    board.draw(edit frame, game)
    put_keys(
      edit frame,
      min_rows - 2,
      Order.all.map(order => ("{key_for(order)}", "{order.title}")),
    )
    pause = if game.is_paused { "go on" } else { "pause" }
    put_keys(edit frame, min_rows - 1, [
      ("← → 1-8", "pick a unit"),
      ("Space", pause),
      ("q", "quit"),
    ])
  })
}

fn show_card(edit game: Game) {
  if is_typed('r') { game = Game.new(game.event) }
  ui.canvas(height: :fixed(min_rows), (edit frame) => {
    board.draw(edit frame, game)
    card.draw(edit frame, game)
    put_keys(edit frame, min_rows - 1, [("r", "try again"), ("q", "quit")])
  })
}

// Centres a row of keys, each with what it does.
fn put_keys(edit frame: Frame, row: Int, keys: [(Text, Text)]) {
  width = keys.sum(((key, action)) => key.char_count() + action.char_count() + 4) - 3
  frame.put((frame.columns - width) / 2, row, "", Style {})
  for (key, action) in keys {
    frame.append(key, Style { color: :yellow, bold: true })
    frame.append(" {action}   ", Style { dim: true })
  }
}
