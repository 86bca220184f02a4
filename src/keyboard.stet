// Tells a lone Esc from Alt-Esc, which a terminal sends as two Esc bytes. The event loop reports
// each of those as a plain Esc, so this listens to the bytes on their way there.
import screen_io { ScreenIo }

const escape_byte = 0x1b

// How long the event loop waits for another byte before it reports a lone Esc.
const alt_window = 50ms

pub type Heard {
  last_bytes_at: MonotonicTime,
  // How long the input has been found to be empty since then. Time that's spent waiting to draw
  // doesn't count by itself, since the next byte may have been there all along.
  quiet_for: Duration = 0s,
  trailing_escapes: Int = 0,
}

pub shared port Keyboard = Heard { hear, hear_nothing, is_escape_alone }

pub fn Heard.new() -> Heard { Heard { last_bytes_at: Clock.monotonic() } }

fn Heard.hear(edit self, bytes: [u8], now: MonotonicTime) {
  if @quiet_for >= alt_window { @trailing_escapes = 0 }
  for byte in bytes {
    @trailing_escapes = if byte == escape_byte { @trailing_escapes + 1 } else { 0 }
  }

  (@last_bytes_at, @quiet_for) = (now, 0s)
}

fn Heard.hear_nothing(edit self, now: MonotonicTime) { @quiet_for = now - @last_bytes_at }

// Whether an Esc that's reported now was pressed by itself.
pub fn Heard.is_escape_alone(self) -> Bool { @trailing_escapes == 1 and @quiet_for > 0s }

// Passes everything on unchanged, and keeps `Keyboard` told of what's read.
pub data Listener {}

pub Listener is ScreenIo {
  forward size, palette, is_full_screen, hold, release, draw, write, wait_for_resize, suspend

  fn read(self, max_bytes: Size) -> ScreenIo.read {
    input = ScreenIo.read(max_bytes)
    now = Clock.monotonic()
    if input is :bytes(bytes) { Keyboard.hear(bytes, now) } else { Keyboard.hear_nothing(now) }
    input
  }
}
