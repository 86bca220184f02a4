// A Session runs the view with no terminal.

const up = "\x1b[A"
const down = "\x1b[B"
const right = "\x1b[C"
const left = "\x1b[D"

type Player { app: App, session: ui.Session }

fn Player.in_kitchen() -> Player { Player { app: App.new(), session: ui.Session.new((80, 24)) } }

fn Player.frame(edit self) -> tui.Frame {
  @session.render((edit provider) => with ui.View = edit provider { show(edit @app) })
}

fn Player.sees(edit self, text: Str) -> Bool { @frame().text().contains(text) }

fn Player.press(edit self, keys: Str) {
  @session.send_keys(keys, uses_alt: false)
  _ = @frame()
}

fn Player.wait(edit self, ticks: Size) {
  for _ in 0..ticks {
    @session.advance(round.tick_length)
    _ = @frame()
  }
}

test "a round shows its jam, its clocks and its keys" {
  var player = Player.in_kitchen()
  player.wait(5)
  expect player.sees(each("Kitchen", "Jam 0/4", "Time 0.00 s", "Blind in 43 s", "R retry  Esc"))
}

test "the arrows walk the gnat and stop it" {
  var player = Player.in_kitchen()
  player.press(right)
  player.wait(12)
  player.press(left)
  player.wait(2)
  player.press(down)
  player.wait(11)
  expect player.app.round.gnat.cell.column == 18
  expect player.sees("Jam 1/4") and player.sees("Time 2.00 s")
}

test "up and space both hop" {
  var player = Player.in_kitchen()
  player.press(each(up, " "))
  player.wait(3)
  expect player.app.round.gnat.cell.row == 7
}

test "the letters move the front mesh, even with Caps Lock on" {
  var player = Player.in_kitchen()
  player.press(each("dddawws", "DDDAWWS"))
  front = player.app.round.pane.moire.front
  expect front.offset == 140 and front.angle == 11
}

test "A undoes D, down to each cell's colour" {
  var player = Player.in_kitchen()
  before = player.frame().runs()
  player.press("ddddd")
  expect player.frame().runs() != before

  player.press("aaaaa")
  expect player.frame().runs() == before
}

test "after a fall, R starts the window afresh" {
  var player = Player.in_kitchen()
  before = player.frame().runs()
  player.press("a".repeat(16))
  player.wait(3)
  expect player.sees("The gnat fell")

  player.press("r")
  expect player.frame().runs() == before
}

test "P stops the clock" {
  var player = Player.in_kitchen()
  player.press(up)
  player.wait(5)
  player.press("p")
  player.wait(5)
  expect player.sees("Paused") and player.sees("Time 0.40 s")
}

test "a terminal that's too small pauses the round" {
  var player = Player.in_kitchen()
  player.press(up)
  player.wait(5)
  player.session.resize(each((77, 24), (80, 23)))
  expect player.sees("at least 78 by 24")

  player.wait(5)
  player.session.resize((200, 60))
  player.wait(5)
  expect player.sees("Paused") and player.sees("Time 0.40 s")
}
