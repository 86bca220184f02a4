// Turns the time that's spent playing into ticks. It keeps the part of a tick that came before a
// pause, which a timer that starts afresh would give back to the player.
import ./round { tick_length }

pub type Metronome {
  // How long the program had been running when this was last advanced.
  pub readonly now: Duration = 0s,
  pub readonly since_tick: Duration = 0s,
}
  claim 0s <= @since_tick < 80ms

pub fn Metronome.new() -> Metronome { Metronome {} }

// Returns whether a tick is due. Ticks that the program was held up for are skipped.
pub fn Metronome.advance(edit self, now: Duration, was_playing: Bool) -> Bool {
  require now >= @now

  claim @now == now
  claim if not was_playing { not result and @since_tick == old @since_tick }

  // No time is lost or made up, unless a whole tick was missed.
  claim if was_playing {
    played = old @since_tick + (now - old @now)
    counted = @since_tick + if result { 80ms } else { 0s }
    counted == if played < 160ms { played } else { 80ms }
  }

  played = if was_playing { @since_tick + (now - @now) } else { @since_tick }
  @now = now
  if played < tick_length {
    @since_tick = played
    return false
  }

  late = played - tick_length
  @since_tick = if late < tick_length { late } else { 0s }
  true
}

pub fn Metronome.reset(edit self) { @since_tick = 0s }

pub fn Metronome.rewind_to(edit self, earlier: Metronome) { @since_tick = earlier.since_tick }

pub fn Metronome.until_tick(self) -> Duration { tick_length - @since_tick }

test "a tick that's a little late keeps the beat, and a long wait brings only one" {
  var metronome = Metronome()
  expect metronome.advance(90ms, was_playing: true) and metronome.until_tick() == 70ms
  expect metronome.advance(1h, was_playing: true) and metronome.until_tick() == 80ms
  expect not metronome.advance(1h, was_playing: true)
}
