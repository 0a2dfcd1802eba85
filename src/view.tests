import ./crossings { Playable, ticks_in }
import ./game { Game }
import ./inks { Ink }
import ./readback { pixels_of, still_water_y }
import ./scene
import ./units { Order }

const up = "\x1b[A"
const down = "\x1b[B"
const escape = "\x1b"
const left = "\x1b[D"
const right = "\x1b[C"

// The program on a screen with no terminal.
type Player { app: App, session: ui.Session }

fn Player.new(size: (Int, Int) = (80, 24)) -> Player {
  var player = Player { app: App.new(), session: ui.Session.new(size) }
  _ = player.screen()
  player
}

fn Player.at_the_fete() -> Player {
  var player = Player.new()
  player.press("\r")
  player
}

fn Player.frame(edit self) -> Frame {
  edit app = @app
  @session.render((edit provider) => with ui.View = edit provider {
    show(edit app, :color, :flowing)
  })
}

fn Player.screen(edit self) -> Text { @frame().text() }

fn Player.highlights(edit self) -> Text { ui.highlighted_text(@frame()).words().list().join(" ") }

fn Player.press(edit self, keys: Str) {
  @session.send_keys(keys)
  _ = @screen()
}

// Lets this much time pass on the screen, and draws a frame at every tick.
fn Player.wait(edit self, time: Duration) {
  for _ in 0..ticks_in(time) {
    @session.advance(deck.tick)
    _ = @screen()
  }
}

fn Player.game(self) -> Game { @app.game else panic("the title is showing") }

fn Player.time(self) -> Duration { 50ms * @game().parade.clock }

fn Player.orders(self) -> List<Order> { @game().parade.procession.units.map(unit => unit.order) }

test "each key gives its order to the unit that's picked" {
  var player = Player.at_the_fete()
  player.press("h2B3t4s5hm")
  expect player.orders() == [:hurry, :break_step, :mark_time, :halt, :march]
  expect player.screen().contains("1 hurry")
}

test "the arrows pick units as they stand on the screen, and stop at each end" {
  var player = Player.at_the_fete()
  player.press("{right}h{left}{left}b8t{left.repeat(9)}s")
  expect player.orders() == [:hurry, :march, :mark_time, :march, :halt]
}

test "each digit picks its own unit" {
  at = each(0..8)
  var player = Player.new()
  player.press("{up}\r{at + 1}s")
  expect player.orders().find(:halt) == at and player.orders().count(order => order is :halt) == 1
}

test "the picked unit is highlighted, in the sky and in its panel" {
  var player = Player.at_the_fete()
  player.wait(15s)
  expect player.highlights() == "1 march 1 Band"
  (key, tag) = each(("m", "march"), ("h", "hurry"), ("b", "break"), ("t", "mark"), ("s", "halt"))
  player.press("2{key}")
  expect player.highlights() == "2 {tag} 2 Dancers"
}

test "the chosen parade is highlighted" {
  var player = Player.new()
  player.press(down)
  expect player.highlights() == "Market Day"
}

test "r doesn't restart a crossing that's under way" {
  var player = Player.at_the_fete()
  player.wait(250ms)
  player.press("r\r")
  expect player.time() == 250ms
}

test "no letter, digit or sign does anything unless the screen offers it" {
  (opening, time, offered) = each(("", 0s, "q"), ("\r", 15s, "mhbtsk 12345q"), ("\r", 65s, "rq"))
  var player = Player.new()
  player.press(opening)
  player.app.play_for(time)
  before = player.frame().runs()
  for code in 32..127 {
    key = Char(u8(code))
    if offered.char_list().has(key.lower_ascii()) { continue }
    player.press("{key}")
    expect player.frame().runs() == before and not player.session.has_quit()
  }
}

test "a tick is played every 50 ms, and no sooner" {
  var player = Player.at_the_fete()
  for _ in 0..100 {
    player.session.advance(10ms)
    _ = player.screen()
  }

  expect player.time() == 1s
}

test "a pause stops the parade, but orders can still be given" {
  var player = Player.at_the_fete()
  player.wait(150ms)
  player.press(" h")
  player.wait(500ms)
  expect player.screen().contains("Paused")
  expect player.time() == 150ms and player.orders()[0] == :hurry
  player.press(" ")
  player.wait(100ms)
  expect player.time() == 250ms
}

test "the board shows each pontoon's load, and who is held up" {
  var player = Player.at_the_fete()
  player.wait(8s)
  player.press("t")
  player.wait(1s)
  screen = player.screen()
  expect screen.contains("Load, tonnes   0.5  0.7  0.0") and screen.contains("held up   leading")
}

test "the gauge fills as the ripple builds, and the keeper calls for breaking step" {
  var player = Player.at_the_fete()
  expect player.screen().contains("Ripple ············")
  player.wait(15s)
  expect player.screen().contains("Ripple ■■■■■■")
  player.wait(2s)
  expect player.screen().contains("All break step.")
}

test "when the picked unit has crossed, the next is picked" {
  var player = Player.at_the_fete()
  player.wait(37.5s)
  player.press("1{right}")
  expect player.game().picked == 1 and player.screen().contains("across")
}

test "the card sets the marks against the wet boots, and stays until r starts again" {
  var player = Player.at_the_fete()
  player.wait(65s)
  player.press("mhbts 1")
  screen = player.screen()
  check_card(screen, [50, 50, 62, 38])
  expect screen.contains("No rosette")
  expect not screen.contains("Keeper") and not screen.contains("wet in")
  player.press("r")
  expect player.time() == 0s and not player.screen().contains("CARD")
}

// Plays on to the card without drawing the frames between, and returns that screen.
fn Player.watch_to_the_card(edit self) -> Text {
  @app.play_to_the_end()
  @screen()
}

// Expects the card to have the two marks, the wet boots and the score, in that order.
fn check_card(screen: Str, figures: [Int; 4]) {
  for at, label in [
    "Tight ranks, of 50 ............",
    "Steady marching, of 50 ........",
    "Less wet boots ................",
    "Score .........................",
  ] {
    expect screen.contains(label + "{figures[at]}".pad_start(5))
  }
}

test "just watching Market Day wins no rosette, and r starts it afresh" {
  var player = Player.new()
  player.press("{down}\r")
  screen = player.watch_to_the_card()
  expect player.time() == 68s
  check_card(screen, [50, 50, 120, -20])
  expect screen.contains("No rosette. Bronze takes 40.")
  expect screen.contains("“We could hear the squelching from here.”")

  player.press("r")
  expect player.game().event is :market_day and player.time() == 0s
  expect player.orders() == List.filled(6, Order.march) and player.game().picked == 0
}

test "Esc leaves the card for the menu, where the parade has its score and is still chosen" {
  var player = Player.new()
  player.press("{up}\r")
  check_card(player.watch_to_the_card(), [50, 50, 154, -54])
  expect player.time() == 82s

  player.press(escape)
  menu = player.screen()
  [scored] = menu.lines().filter(line => line.contains("Best")) else panic("it isn't the only one")
  expect scored.contains("Grand Carnival") and scored.ends_with("Best: -54")
  player.press("\r")
  expect player.game().event is :carnival and player.time() == 0s
}

test "breaking step from the start wins silver at the fête" {
  var player = Player.at_the_fete()
  player.press("1b2b3b4b5b")
  screen = player.watch_to_the_card()
  expect player.time() == 67.8s
  check_card(screen, [50, 15, 0, 65])
  expect screen.contains("Silver rosette. Gold takes 75.")
  expect screen.contains("“We had hoped to see more marching.”")
}

test "the first crossing in README.md goes as it's shown" {
  var player = Player.at_the_fete()
  check_card(player.watch_to_the_card(), [50, 50, 62, 38])
  player.press("r")
  player.wait(5s)
  player.press(" 1b2b3b4b5b ")
  check_card(player.watch_to_the_card(), [50, 15, 0, 65])
}

test "k gives the call to every unit that hasn't crossed, and counts only if it changes an order" {
  var player = Player.new()
  player.press("{down}\r")
  player.app.play_for(38s)
  player.press(" ")
  expect player.screen().contains(">> Keeper: All break step.") and player.game().picked == 1
  player.press(each("kk", "KK"))
  expect player.orders() == [Order.march] + List.filled(5, Order.break_step)
  expect player.game().picked == 1 and player.game().is_paused
  expect player.screen().contains("   Keeper: All break step.")

  player.press(" ")
  expect player.watch_to_the_card().contains("Keeper's calls taken: 1 ")
  player.press("r")
  expect not player.watch_to_the_card().contains("Keeper")
}

test "with eight units, the keys are listed in full, and so is each panel's forecast" {
  var player = Player.new()
  player.press("{up}\r")
  player.app.play_for(45s)
  screen = player.screen()
  expect screen.lines()[21..].map(line => line.trim()) == [
    "wet in 7s wet in 9s wet in 6s",
    "m march   h hurry   b break step   t mark time   s halt   k keeper's call",
    "← → 1-8 pick a unit   Space pause   Esc menu   q quit",
  ]
}

test "the card doesn't come until the last unit has left the deck" {
  var player = Player.at_the_fete()
  player.wait(60.95s)
  expect not player.screen().contains("CARD") and player.screen().count("across") == 4
  player.wait(50ms)
  expect player.screen().contains("CARD")
}

test "the parade waits while the window is too small" {
  var player = Player.at_the_fete()
  player.session.resize(each((79, 24), (80, 23)))
  expect player.screen().contains("80 by 24")
  player.wait(500ms)
  expect player.time() == 0s
  player.press("q")
  expect player.session.has_quit()
}

test "a window that's too small ignores the keys, and the pause is just as it was afterwards" {
  var player = Player.at_the_fete()
  player.wait(10s)
  player.press(" ")
  before = player.frame().runs()
  player.session.resize((79, 24))
  expect player.screen().trim()
    == "The parade is waiting for a window of 80 by 24. Press q to quit."
  player.press("2s {escape}")
  player.session.resize((80, 24))
  expect player.frame().runs() == before and player.game().is_paused
}

test "the menu comes round from the last parade to the first" {
  var player = Player.new()
  player.press("{down.repeat(3)}\r")
  expect player.game().event is :fete
}

test "the title screen starts any parade, and Esc goes back to it" {
  (keys, name) = each(("", "Village Fête"), (down, "Market Day"), (up, "Grand Carnival"))
  var player = Player.new()
  player.press("{keys}\r")
  expect player.game().event.title == name and player.screen().contains("Wet boots 0")
  player.press(escape)
  expect player.screen().contains("P A R A D E") and not player.screen().contains("Best")
}

test "the title screen explains the keeper in full, above all three parades and the keys" {
  var player = Player.new()
  lines = player.screen().lines().map(line => line.trim())
  expect lines[17].starts_with("The bridge keeper looks 9 seconds ahead")
    and lines[17].ends_with("calls")
  expect lines[18].ends_with("Press k to take the call, or try to beat it.")
  for at, name in ["Village Fête", "Market Day", "Grand Carnival", "↑ ↓ choose"] {
    expect lines[20 + at].starts_with(name)
  }
}

test "the title screen keeps the best score, and not the latest" {
  var player = Player.at_the_fete()
  player.press("1h2h3h4h5h")
  while not player.game().is_over() { player.wait(50ms) }
  player.press("r")
  player.wait(65s)
  expect player.game().parade.card().score() == 38
  player.press("\r")
  expect player.screen().contains("Best: 70")

  // It stays beside its own parade when another is chosen.
  player.press(down)
  screen = player.screen()
  expect screen.count("Best") == 1 and screen.contains("stamping    Best: 70")
}

// Reads the river back from the screen's colours, for the bridge's 60 columns. A crest is ^, a
// trough is v and still water is -.
fn Player.river(edit self) -> Text {
  frame = @frame()
  scene_row = (frame.rows - min_rows) / 2 + if @app.game is none { 0 } else { 1 }
  waterline = 2 * scene_row + still_water_y
  water = [Ink.shallows.color(), Ink.sunken.color()]
  var river = ""
  for pixels in pixels_of(frame)[scene.bridge_x(frame.columns)..][..60] {
    (above, below) = (pixels[waterline - 1], pixels[waterline])
    river.add(if water.has(above) { "^" } else if water.has(below) { "-" } else { "v" })
  }

  river
}

const river_at_start = "^^^---vvv---^^^---vvv---^^^---vvv---^^^---vvv---^^^---vvv---"
const river_at_500ms = "^^---vvv---^^^---vvv---^^^---vvv---^^^---vvv---^^^---vvv---^"
const river_at_3s = "vvv---^^^---vvv---^^^---vvv---^^^---vvv---^^^---vvv---^^^---"

test "the swell moves a column toward the near bank at half a second, in a window of any size" {
  var player = Player.new(each((80, 24), (133, 40)))
  player.press("\r")
  for _ in 0..10 {
    expect player.river() == river_at_start
    player.wait(50ms)
  }

  expect player.river() == river_at_500ms
}

test "the swell stands still during a pause, and starts afresh with each crossing" {
  var player = Player.new()
  player.press("{down}\r")
  player.wait(3s)
  player.press(" ")
  expect player.river() == river_at_3s
  paused = player.frame().runs()
  for _ in 0..200 {
    player.wait(50ms)
    expect player.frame().runs() == paused
  }

  player.press(escape)
  player.press("\r")
  expect player.river() == river_at_start
}

test "the swell stands still behind the card" {
  var player = Player.at_the_fete()
  _ = player.watch_to_the_card()
  for _ in 0..30 {
    // The crossing ends at 61 s, and the card hides the first 50 columns.
    expect player.river()[50..] == "--vvv---^^"
    player.wait(50ms)
  }
}

test "the swell rolls on under a halted parade, and moves neither the deck nor the gauge" {
  var player = Player.new()
  player.press("{up}\r1s2s3s4s5s6s7s8s")
  bridge = player.bridge()
  for half_seconds in 1..=121 {
    player.app.play_for(500ms)
    if half_seconds == 120 { expect player.river() == river_at_start }
    expect player.bridge() == bridge
    screen = player.screen()
    expect screen.contains("Load, tonnes {"  0.0".repeat(12)}")
    expect screen.contains("Ripple ············")
  }

  expect player.river() == river_at_500ms
}

// Returns which pixels show the deck, a tank or a bank.
fn Player.bridge(edit self) -> List<Bool> {
  inks: List<Ink> = [:planks, :black, :tank, :white, :sunken, :grass, :earth]
  solid = inks.map(ink => ink.color())
  pixels_of(@frame()).flat_map(pixels => pixels.map(color => solid.has(color)))
}

test "the title screen's swell keeps time with its parade" {
  var player = Player.new()
  expect player.river() == river_at_start
  player.wait(3s)
  expect player.river() == river_at_3s
}

test "any keys can be played on a screen of any size" (
  columns: u8,
  rows: u8,
  steps: List<(u8, u8)>,
) {
  var player = Player.new()
  player.press("\r")
  for (choice, ticks) in steps.first_items(30) {
    events = player.session.active_events()
    player.session.send_event(events[choice % events.size])
    _ = player.screen()
    player.app.play_for(50ms * ticks)
  }

  player.session.resize((Int(columns), Int(rows)))
  _ = player.screen()
}
