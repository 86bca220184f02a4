// A window's par run, played back by the ordinary rules.
import ./par { Beat, ticks_per_beat }
import ./round { Round, tick_length }
import ./windows { Window }

pub type Watch { pub readonly round: Round }

// The run's first key starts the clock at once.
pub fn Watch.new(window: Window) -> Watch {
  claim result.round.window == window and result.round.time == 0s

  var watch = Watch { round: Round(window) }
  watch.press_due_key()
  watch
}

pub fn Watch.toggle_pause(edit self) { @round.toggle_pause() }

pub fn Watch.tick(edit self) {
  claim @round.window == old @round.window
  claim if old @round.phase is :playing {
    @round.time == old @round.time + 80ms
  } else {
    self == old self
  }

  if @round.phase is not :playing { return }
  @round.tick()
  @press_due_key()
}

pub fn Watch.beats_so_far(self) -> [Beat] { @round.window.par.run.first_items(@beat() + 1) }

pub fn Watch.ticks_into_beat(self) -> Int { @round.time / tick_length % ticks_per_beat }

fn Watch.beat(self) -> Int { @round.time / tick_length / ticks_per_beat }

fn Watch.press_due_key(edit self) {
  if @ticks_into_beat() == 0 and @round.window.par.run.get(@beat()) is some(some(move)) {
    @round.play(move)
  }
}
