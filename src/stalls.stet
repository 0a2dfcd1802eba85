// Notices when the terminal has stopped taking output. The screen library doesn't say, and lets its
// timers run on once a frame has been stuck for half a second.
//
// Draw through a `TimedScreen`, and ask `flow`.
import screen_io { ScreenIo }

// A line that takes each frame sooner than this is merely slow.
const patience = 1s

pub type Flow = flowing | stalled

// Returns whether the terminal is taking output at this moment.
pub fn flow() -> Flow {
  if FrameTimer.elapsed() >= patience { :stalled } else { :flowing }
}

// Wraps the real screen, and times each frame until the terminal has taken all of it.
pub data TimedScreen {}

pub TimedScreen is ScreenIo {
  forward size, palette, is_full_screen, hold, release, write, read, wait_for_resize, suspend

  fn draw(self, text: Str) -> ScreenIo.draw {
    FrameTimer.start()
    outcome = ScreenIo.draw(text)
    FrameTimer.reset()
    outcome
  }
}

// One stopwatch is enough, since the library sends one frame at a time. It's shared through a port
// because frames are sent by one task, and the view runs in another.
shared port FrameTimer = Stopwatch { start, reset, elapsed }

default FrameTimer = Stopwatch {}

data Stopwatch { started: MonotonicTime? = none }

fn Stopwatch.start(edit self) { @started = Clock.monotonic() }

fn Stopwatch.reset(edit self) { @started = none }

fn Stopwatch.elapsed(self) -> Duration {
  if @started is some(time) { Clock.monotonic() - time } else { 0s }
}
