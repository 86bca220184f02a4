// A round that the player has taken over from a par run. Part of it isn't their own play, so it
// sets no best time.
import ./round { Move, Round }

pub type Practice {
  pub readonly round: Round,
  // Whether the player has yet to start the clock.
  pub readonly is_waiting: Bool = true,
}

pub fn Practice.new(take round: Round) -> Practice {
  require not round.is_over()

  var practice = Practice { round }
  if practice.round.phase is :playing { practice.round.toggle_pause() }
  practice
}

pub fn Practice.play(edit self, move: Move) {
  @round.play(move)
  @is_waiting = false
}

pub fn Practice.toggle_pause(edit self) {
  @round.toggle_pause()
  @is_waiting = false
}

pub fn Practice.tick(edit self) { @round.tick() }
