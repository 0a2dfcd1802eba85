// Notices when the terminal has stopped taking output. The screen library doesn't say, and lets its
// timers run on once a frame has been stuck for half a second.
import screen_io { ScreenIo }

// A line that takes each frame sooner than this is merely slow.
const patience = 1s

// The library sends one frame at a time.
pub data Outbox { sending_since: MonotonicTime? = none }

fn Outbox.begin_frame(edit self) { @sending_since = Clock.monotonic() }

fn Outbox.end_frame(edit self) { @sending_since = none }

fn Outbox.is_stalled(self) -> Bool {
  @sending_since is some(start) and Clock.monotonic() - start >= patience
}

// Frames are sent by one task, and the view runs in another.
pub shared port Output = Outbox { begin_frame, end_frame, is_stalled }

// Wraps the real screen, and tells `Output` of each frame until the terminal has taken all of it.
pub data WatchedScreen {}

pub WatchedScreen is ScreenIo {
  forward size, palette, is_full_screen, hold, release, write, read, wait_for_resize, suspend

  fn draw(self, text: Str) -> ScreenIo.draw {
    Output.begin_frame()
    outcome = ScreenIo.draw(text)
    Output.end_frame()
    outcome
  }
}
