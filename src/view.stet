// What the program does at each key or timer: it plays a tick if one is due, passes the keys to
// `controls`, and draws the title, the board or the card. Time waits while the player can't see it,
// which is when the window is too small or the terminal has stalled.
import extra/term_ui as ui
import extra/tui { Frame }
import ./app { App }
import ./board
import ./card
import ./coloring { Coloring }
import ./controls
import ./deck
import ./stalls { Flow }
import ./title

const min_columns = 80
const min_rows = 24

// This runs again after every key or timer, so the state changes only inside a handler.
pub fn show(edit app: App, coloring: Coloring, flow: Flow) {
  ui.with_size((columns, rows) => {
    if columns < min_columns or rows < min_rows {
      ui.text("The parade is waiting for a window of {min_columns} by {min_rows}. Press q to quit.")
    } else {
      if ui.every("tick", deck.tick) and flow is :flowing { app.advance() }
      controls.handle_keys(edit app)
      ui.spacer()
      ui.canvas(height: :fixed(min_rows), (edit frame) => draw(edit frame, app, coloring))
      ui.spacer()
    }
  })

  controls.handle_quit()
}

fn draw(edit frame: Frame, app: App, coloring: Coloring) {
  if app.game is some(game) {
    board.draw(edit frame, game, coloring)
    if game.is_over() { card.draw(edit frame, game) }
  } else {
    title.draw(edit frame, app, coloring)
  }

  controls.draw_hints(edit frame, app)
}
