const left = "\x1b[D"
const right = "\x1b[C"

// The program on a screen with no terminal.
type Player { app: App, session: ui.Session }

fn Player.new(size: (Int, Int) = (80, 24)) -> Player {
  var player = Player { app: App.new(), session: ui.Session.new(size) }
  _ = player.screen()
  player
}

fn Player.screen(edit self) -> Text {
  edit app = @app
  @session.render((edit provider) => with ui.View = edit provider { show(edit app) }).text()
}

fn Player.press(edit self, keys: Str) {
  @session.send_keys(keys)
  _ = @screen()
}

fn Player.wait(edit self, ticks: Int) {
  for _ in 0..ticks {
    @session.advance(deck.tick)
    _ = @screen()
  }
}

fn Player.game(self) -> Game { @app.game }

fn Player.orders(self) -> List<Order> { @game().parade.procession.units.map(unit => unit.order) }

test "each key gives its order to the unit that's picked" {
  var player = Player.new()
  player.press("h2B3t4s5hm")
  expect player.orders() == [:hurry, :break_step, :mark_time, :halt, :march]
  expect player.screen().contains("1 hurry")
}

test "the arrows pick units as they stand on the screen, and stop at each end" {
  var player = Player.new()
  player.press("{right}h{left}{left}b8t{left.repeat(9)}s")
  expect player.orders() == [:hurry, :march, :mark_time, :march, :halt]
}

test "a pause stops the parade, but orders can still be given" {
  var player = Player.new()
  player.wait(3)
  player.press(" h")
  player.wait(10)
  expect player.screen().contains("Paused")
  expect player.game().parade.clock == 3 and player.orders()[0] == :hurry
  player.press(" ")
  player.wait(2)
  expect player.game().parade.clock == 5
}

test "the board shows each pontoon's load, and who is held up" {
  var player = Player.new()
  player.wait(160)
  player.press("t")
  player.wait(20)
  screen = player.screen()
  expect screen.contains("Load, tonnes   0.5  0.7  0.0") and screen.contains("held up   leading")
}

test "the gauge fills as the ripple builds, with a warning" {
  var player = Player.new()
  expect player.screen().contains("Ripple ············")
  player.wait(300)
  expect player.screen().contains("Ripple ■■■■■■") and player.screen().contains("Break step")
}

test "when the picked unit has crossed, the next is picked" {
  var player = Player.new()
  player.wait(750)
  player.press("1{right}")
  expect player.game().picked == 1 and player.screen().contains("across")
}

test "the card sets the marks against the wet boots, and stays until r starts again" {
  var player = Player.new()
  player.wait(1300)
  player.press("mhbts 1")
  screen = player.screen()
  for line in [
    "Tight ranks, of 50 ............   50",
    "Steady marching, of 50 ........   50",
    "Less wet boots ................   62",
    "Score .........................   38",
    "No rosette",
  ] {
    expect screen.contains(line)
  }

  player.press("r")
  expect player.game().parade.clock == 0 and not player.screen().contains("CARD")
}

test "the parade waits while the window is too small" {
  var player = Player.new()
  player.session.resize(each((79, 24), (80, 23)))
  expect player.screen().contains("80 by 24")
  player.wait(10)
  expect player.game().parade.clock == 0
  player.press("q")
  expect player.session.has_quit()
}
