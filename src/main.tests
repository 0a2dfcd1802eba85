// These tests run the real main on a fake terminal. Time is simulated, so waiting takes no time.
import sim
import sockets { FakeSignals }
import system { FakeEnv, FakeLog, FakeStdin, FakeStdout }
import tasks
import unix { FakeTerminal }
import extra/tui
import ./board
import ./card
import ./game { Game }
import ./title

with Env = FakeEnv.new(),
  Log = FakeLog.new(),
  Signals = FakeSignals.new(),
  Stdin = FakeStdin { input: [], stays_open: true },
  Stdout, Console = FakeStdout.new(),
  Terminal = FakeTerminal.new()

test "q quits, and the terminal is put back" {
  // If the q were lost, the program would rightly keep running.
  run_as_written()
  Stdin.after(1s, "\r")
  Stdin.after(2s, "q")
  expect main() == 0 and Terminal.mode is :normal
  expect Stdout.out.contains("Wet boots")
}

test "the swell is drawn as a line only on a terminal with no colour" {
  run_as_written()
  (name, value) = each(("TERM", "xterm"), ("TERM", "xterm-256color"), ("NO_COLOR", "1"))
  Env.vars["TERM"] = "xterm"
  Env.vars[name] = value
  Stdin.after(1s, "\r")
  Stdin.after(2s, "q")
  expect main() == 0
  (menu, some(crossing)) = Stdout.out.cut_bytes("Wet boots") else panic("no crossing began")
  for drawn in [menu, crossing] { expect drawn.contains("─") == (name == "NO_COLOR") }
}

test "Ctrl-C isn't a success" {
  run_as_written()
  Stdin.after(1s, "\x03")
  expect main() == 130
}

test "the terminal is put back after SIGTERM" {
  run_as_written()  // If the signal were lost, the program would rightly keep running.
  Signals.after(1s, :term)
  _ = main()
  expect Terminal.mode is :normal and Signals.exit_signal == :term
}

test "it says so if there's no terminal" {
  Terminal.attached = false
  expect main() == 1 and Log.lines.any(line => line.contains("can't use the terminal"))
}

// What the terminal has accepted, and how long after the test began.
type Recording { start: MonotonicTime, writes: List<(Duration, List<u8>)> = [] }

fn Recording.now(self) -> Duration { Clock.monotonic() - @start }

fn Recording.add(edit self, bytes: [u8]) { @writes.push((@now(), copy bytes)) }

fn Recording.all(self) -> List<(Duration, List<u8>)> { @writes }

shared port Accepted = Recording { now, add, all }

// The line to the terminal. Each write takes `lag`, and all output is refused from the start of
// each stall until its end.
type Line { lag: Duration = 0s, stalls: List<(Duration, Duration)> = [] }

Line is Stdout {
  forward write, flush

  fn write_unbuffered(self, bytes: [u8], _more_ms: Int) -> Stdout.write_unbuffered {
    if @lag > 0s and tasks.sleep(@lag) is not :woke { return :canceled }
    for (start, end) in @stalls {
      now = Accepted.now()
      if start <= now < end and tasks.sleep(end - now) is not :woke { return :canceled }
    }

    Accepted.add(bytes)
    :done
  }
}

// A screen that reached the terminal at this time, and the tick of the crossing that it showed.
data Sight { time: Duration, tick: Int, text: Text }

fn is_shown(game: Game, screen: tui.Frame) -> Bool {
  var frame = tui.Frame.new((80, 24))
  board.draw(edit frame, game, :color)
  if game.is_over() { card.draw(edit frame, game) }

  // The last two rows list the keys.
  frame.runs()[..22] == screen.runs()[..22]
}

// Runs the program and quits after this long. Returns each screen that was seen, and when.
fn screens_seen(line: Line, length: Duration) -> List<(Duration, tui.Frame)> {
  // Only the line may take time. While a tick is overdue the library polls for keys without
  // waiting, so a keyboard that always answered late would never be heard.
  sim.set_max_delay(0ms)
  Env.vars["TERM"] = "xterm-256color"
  Stdin.after(length, "q")
  accepted = with Accepted = Recording { start: Clock.monotonic() }, Stdout = line {
    expect main() == 0
    Accepted.all()
  }

  var terminal = tui.Pane.new(80, 24, 0)
  accepted.map(((time, bytes)) => {
    _ = terminal.push(bytes)
    (time, terminal.frame(0))
  })
}

// Starts the fête at once, gives no orders, and quits after this long.
fn watch_the_fete(line: Line, length: Duration) -> List<Sight> {
  Stdin.after(0s, "\r")
  var game = Game.new(:fete), sights = List<Sight>()
  for (time, screen) in screens_seen(line, length) {
    if not screen.text().contains("Wet boots") { continue }
    while not is_shown(game, screen) {
      expect not game.is_over()
      game.advance()
    }

    sights.push(Sight { time, tick: game.parade.clock, text: screen.text() })
  }

  sights
}

test "a stall of 20 s hides none of the wetting at the fête" {
  run_as_written()
  set_time_limit(120s)
  sights = watch_the_fete(Line { stalls: [(20s, 40s)] }, 85s)

  // The screen that was refused arrives at 40 s, and the next one is up to date.
  back = sights.first_where(sight => sight.time > 40s) else panic("it never came back")
  expect back.tick <= 420 and back.text.contains("Wet boots 0")

  // The deck first dips at 22.65 s, with nobody on that part, and first wets boots at 30.7 s.
  floods = sights.filter(sight => sight.text.contains("The deck is under water!"))
  expect floods.first()?.tick == 453
  expect floods.first_where(sight => not sight.text.contains("Wet boots 0"))?.tick == 614
  for line in [
    "Tight ranks, of 50 ............   50",
    "Steady marching, of 50 ........   50",
    "Less wet boots ................   62",
    "Score .........................   38",
  ] {
    expect sights.last()?.text.contains(line) == true
  }
}

fn is_title_shown(app: App, screen: tui.Frame) -> Bool {
  var frame = tui.Frame.new((80, 24))
  title.draw(edit frame, app, :color)

  // The last row lists the keys.
  frame.runs()[..23] == screen.runs()[..23]
}

test "the title screen's parade waits through a stall too, and then goes on" {
  run_as_written()
  var app = App.new(), times_shown = List<Duration>()
  for (time, screen) in screens_seen(Line { stalls: [(15s, 35s)] }, 37s) {
    // The screen that was refused arrives at 35 s, and quitting leaves a blank one.
    if time <= 35s or not screen.text().contains("P A R A D E") { continue }
    while not is_title_shown(app, screen) {
      expect 50ms * app.demo.clock < time
      app.advance()
    }

    times_shown.push(50ms * app.demo.clock)
  }

  expect 15s <= times_shown[0] <= 16s and times_shown.has(17s)
}

// In tenths of a second, how long the terminal works, and then how long it stalls.
type Tenths = Int where 0 <= it <= 50
type Stalls = List<(Tenths, Tenths)> where it.size <= 3

test "whenever the terminal stalls, a second at most goes unseen, and then the crossing goes on" (
  spells: Stalls,
) {
  run_as_written()
  set_time_limit(120s)
  var line = Line {}, now = 500ms, stalled = 0s
  for (working, stalling) in spells {
    start = now + 100ms * working
    now = start + 100ms * stalling
    line.stalls.push((start, now))
    stalled += now - start
  }

  sights = watch_the_fete(line, now + 1s)
  for at in 1..sights.size { expect sights[at].tick - sights[at - 1].tick <= 20 }

  // The crossing has lost no more time than the terminal has, to within a tick for each stall.
  last = sights.last() else panic("nothing was seen")
  expect last.time > now and 50ms * (last.tick + spells.size) >= last.time - stalled
}

test "a terminal that keeps up never makes the crossing wait" {
  run_as_written()
  lag = each(0ms, 1ms, 20ms, 45ms)
  sights = watch_the_fete(Line { lag }, 4s).filter(sight => sight.time > 1s)
  expect sights.size > 10
  for sight in sights {
    expect sight.time - sights[0].time == 50ms * (sight.tick - sights[0].tick)
  }
}

test "a line that's merely slow may skip frames, but doesn't stop the crossing" {
  run_as_written()
  sights = watch_the_fete(Line { lag: each(600ms, 950ms) }, 10s)
  expect sights.any(sight => sight.tick >= 60)
}

test "a q that's typed during a stall quits when the stall ends" {
  run_as_written()
  start = Clock.monotonic()
  _ = watch_the_fete(Line { stalls: [(1s, 60s)] }, 3s)
  expect Clock.monotonic() - start < 61s and Terminal.mode is :normal
}
