// A round that the player has taken over from a par run. Part of it isn't their own play, so it
// sets no best time.
import ./metronome { Metronome }
import ./round { Move, Round }

// The moment of taking over. The metronome has the part of a tick that had been played.
pub data Handover { round: Round, metronome: Metronome }

pub type Practice {
  pub readonly round: Round,
  pub readonly handover: Handover,
  // Whether the player has yet to start the clock.
  pub readonly is_waiting: Bool = true,
}
  claim @handover.round.phase is :paused and @handover.round.window == @round.window
  claim if @is_waiting { @round == @handover.round }

  // Nothing that the player does changes the moment that they go back to.
  claim every method { @handover == old @handover }

pub fn Practice.new(watched: Round, metronome: Metronome) -> Practice {
  require not watched.is_over()

  claim result.is_waiting and result.round.stands_as(watched)
  claim result.handover.metronome == metronome

  var round = watched
  if round.phase is :playing { round.toggle_pause() }
  Practice { round, handover: Handover { round, metronome } }
}

pub fn Practice.go_back(edit self) {
  @round = @handover.round
  @is_waiting = true
}

pub fn Practice.play(edit self, move: Move) {
  @round.play(move)
  @is_waiting = false
}

pub fn Practice.toggle_pause(edit self) {
  @round.toggle_pause()
  @is_waiting = false
}

pub fn Practice.tick(edit self) { @round.tick() }
