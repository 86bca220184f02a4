// What each key does.
import extra/tui { Key, Mods }
import ./app { Command, Screen }
import ./menu { Digit }

pub type Action = nothing | command(Command) | quit | interrupt | suspend

// Whether the key asks for the terminal to be given back, for good or for a while.
pub fn Action.is_leaving(self) -> Bool { self is :quit | :interrupt | :suspend }

pub fn action_for(key: Key, mods: Mods, screen: Screen, is_escape_alone: Bool) -> Action {
  match (key, mods) {
    (:escape, _) if not is_escape_alone => :nothing  // It's half of Alt-Esc, or a repeat.
    (:char('c'), :ctrl) => :interrupt
    (:char('z'), :ctrl) => :suspend
    (:char(letter), :plain) => plain_action(:char(letter.lower_ascii()), place_of(screen))
    (_, :plain) => plain_action(key, place_of(screen))
    else => :nothing
  }
}

// Practice has the same keys as any other round.
type Place = list | round | won_round | par_run

fn place_of(screen: Screen) -> Place {
  match screen {
    :menu => :list
    :watch(_) => :par_run
    :round(_) | :practice(_) => if screen.shown_round()?.phase is some(:won) {
      :won_round
    } else {
      :round
    }
  }
}

// The first row that matches wins. Q doesn't quit a round, since it's right beside A and W.
table plain_action(key: Key, place: Place) -> Action {
  :escape or :char('q') | :list      => :quit
  :enter or :char(' ')  | :list      => :command(:start)
  :char('v')            | :list      => :command(:watch)
  :up                   | :list      => :command(:on_list(:along_list(-1)))
  :down                 | :list      => :command(:on_list(:along_list(1)))
  :left                 | :list      => :command(:on_list(:along_street(-1)))
  :right                | :list      => :command(:on_list(:along_street(1)))
  _                     | :list      => digit_action(key)
  :escape               | _          => :command(:leave)
  :enter                | :par_run   => :command(:start)
  :enter                | :won_round => :command(:start_next)
  :char('r')            | _          => :command(:start)
  :char('v')            | _          => :command(:watch)
  :char('t')            | _          => :command(:take_over)
  :char('p')            | _          => :command(:pause)
  :left                 | _          => :command(:move(:head(:left)))
  :right                | _          => :command(:move(:head(:right)))
  :down                 | _          => :command(:move(:head(:still)))
  :up or :char(' ')     | _          => :command(:move(:hop))
  :char('a')            | _          => :command(:move(:slide(:back)))
  :char('d')            | _          => :command(:move(:slide(:forward)))
  :char('s')            | _          => :command(:move(:turn(:back)))
  :char('w')            | _          => :command(:move(:turn(:forward)))
  _                     | _          => :nothing
}

fn digit_action(key: Key) -> Action {
  if key is :char(character) and character.to_digit(10) is some(digit) {
    :command(:on_list(:type_digit(Digit(digit))))
  } else {
    :nothing
  }
}
