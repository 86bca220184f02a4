// The state of the whole game, and what the player can do to it. It knows nothing of the terminal.
import ./round { Move, Round }
import ./windows

pub type Command = move(Move) | pause | retry

pub type App { pub readonly round: Round }

pub fn App.new() -> App { App { round: Round(windows.kitchen) } }

pub fn App.apply(edit self, command: Command) {
  match command {
    :move(move) => @round.play(move)
    :pause => @round.toggle_pause()
    :retry => @round = Round(@round.window)
  }
}

pub fn App.tick(edit self) { @round.tick() }
