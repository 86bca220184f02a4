// The state of the whole game, and what the player can do to it. It knows nothing of the terminal.
import ./menu { Menu }
import ./round { Move, Round }
import ./windows { Window }

pub type Screen = menu(Menu) | round(Round)

pub type Command = move(Move) | pause | start | start_next | leave | choose(places: Int)

pub type App { pub readonly screen: Screen }

pub fn App.new() -> App { App { screen: :menu(Menu(windows.kitchen)) } }

pub fn App.is_playing(self) -> Bool { @screen is :round(round) and round.phase is :playing }

pub fn App.apply(edit self, command: Command) {
  match command {
    :move(move) => if edit @screen is :round(round) { round.play(move) }
    :pause => if edit @screen is :round(round) { round.toggle_pause() }
    :start => @screen = :round(Round(@window()))
    :start_next => @screen = :round(Round(@window().neighbor(1)))
    :leave => @screen = :menu(Menu(@window()))
    :choose(places) => @screen = :menu(Menu(@window().neighbor(places)))
  }
}

pub fn App.tick(edit self) {
  match edit @screen {
    :menu(menu) => menu.tick()
    :round(round) => round.tick()
  }
}

fn App.window(self) -> Window {
  match @screen {
    :menu(menu) => menu.chosen
    :round(round) => round.window
  }
}
