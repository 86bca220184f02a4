// A Session runs the view with no terminal.
import ./best_times { BestTimes }
import ./windows

const up = "\x1b[A"
const down = "\x1b[B"
const right = "\x1b[C"
const left = "\x1b[D"
const escape = "\x1b"

type Player { app: App, session: ui.Session }

fn Player.new() -> Player {
  Player { app: App(BestTimes {}), session: ui.Session.new((80, 24)) }
}

fn Player.in_kitchen() -> Player {
  var player = Player()
  player.press("\r")
  player
}

fn Player.round(self) -> round.Round {
  :round(current) = @app.screen else panic("the menu is showing")
  current
}

fn Player.frame(edit self) -> tui.Frame {
  @session.render((edit provider) => with ui.View = edit provider { show(edit @app, :true_color) })
}

fn Player.sees(edit self, text: Str) -> Bool { @frame().text().contains(text) }

fn Player.press(edit self, keys: Str) {
  @session.send_keys(keys, uses_alt: false)
  _ = @frame()
}

fn Player.wait(edit self, ticks: Size) {
  for _ in 0..ticks {
    @session.advance(round.tick_length)
    _ = @frame()
  }
}

test "a round shows its jam, its clocks and its keys" {
  var player = Player.in_kitchen()
  player.wait(5)
  expect player.sees(each("Kitchen", "Jam 0/4", "Time 0.00 s", "Blind in 43 s", "R retry  Esc"))
}

test "the arrows walk the gnat and stop it" {
  var player = Player.in_kitchen()
  player.press(right)
  player.wait(12)
  player.press(left)
  player.wait(2)
  player.press(down)
  player.wait(11)
  expect player.round().gnat.cell.column == 18
  expect player.sees("Jam 1/4") and player.sees("Time 2.00 s")
}

test "up and space both hop" {
  var player = Player.in_kitchen()
  player.press(each(up, " "))
  player.wait(3)
  expect player.round().gnat.cell.row == 7
}

test "the letters move the front mesh, even with Caps Lock on" {
  var player = Player.in_kitchen()
  player.press(each("dddawws", "DDDAWWS"))
  front = player.round().pane.moire.front
  expect front.offset == 140 and front.angle == 11
  expect player.sees("Slide 0.14 mm   Turn +1.1°")
}

test "A undoes D, down to each cell's color" {
  var player = Player.in_kitchen()
  before = player.frame().runs()
  player.press("ddddd")
  expect player.frame().runs() != before

  player.press("aaaaa")
  expect player.frame().runs() == before
}

test "after a fall, R starts the window afresh" {
  var player = Player.in_kitchen()
  before = player.frame().runs()
  player.press("a".repeat(16))
  player.wait(3)
  expect player.sees("The gnat fell")

  player.press("r")
  expect player.frame().runs() == before
}

test "P stops the clock" {
  var player = Player.in_kitchen()
  player.press(up)
  player.wait(5)
  player.press("p")
  player.wait(5)
  expect player.sees("Paused") and player.sees("Time 0.40 s")
}

test "a terminal that's too small pauses the round" {
  var player = Player.in_kitchen()
  player.press(up)
  player.wait(5)
  player.session.resize(each((77, 24), (80, 23)))
  expect player.sees("at least 78 by 24")

  player.wait(5)
  player.session.resize((200, 60))
  player.wait(5)
  expect player.sees("Paused") and player.sees("Time 0.40 s")
}

test "the menu lists every window, in front of bands that drift" {
  var player = Player()
  before = player.frame().text()
  expect windows.all.all(window => before.contains(window.title))

  player.wait(10)
  expect player.frame().text() != before
}

test "each window can be chosen, and its whole hint fits" {
  index = each(0..windows.all.size)
  var player = Player()
  player.press(down.repeat(index) + "\r")
  expect player.sees(windows.all[index].hint)

  player.press(escape)
  expect player.sees("ж {windows.all[index].title}")
}

test "above the first window is the last" {
  var player = Player()
  player.press(up)
  expect player.sees("ж Skylight")
}

test "Q quits from the menu, but not from a round" {
  var player = Player.in_kitchen()
  player.press("q")
  expect not player.session.has_quit()

  player.press("{escape}q")
  expect player.session.has_quit()
}

// This takes 59 ticks, which is 4.72 s.
fn Player.win_kitchen(edit self) {
  for (keys, ticks) in [
    ("{right}", 13),
    ("d".repeat(10), 15),
    ("d".repeat(6), 15),
    ("a".repeat(24), 16),
  ] {
    @press(keys)
    @wait(ticks)
  }
}

test "Enter goes on to the next window, but only after a win" {
  var player = Player.in_kitchen()
  player.press("\r")
  player.win_kitchen()
  expect player.sees("All the jam in 4.72 s")

  player.press("\r")
  expect player.sees("Pantry") and player.sees("Jam 0/6")
}

test "a faster win sets the best time, and a slower one or a fall doesn't" {
  var player = Player.in_kitchen()
  expect player.sees("Best -")

  for (delay, message, best) in [
    (2, "4.88 s, your best time!", "Best 4.88 s"),
    (0, "4.72 s, your best time!", "Best 4.72 s"),
    (1, "4.80 s!", "Best 4.72 s"),
  ] {
    player.press("r{down}")
    player.wait(delay)
    player.win_kitchen()
    expect player.sees(message) and player.sees(best)
  }

  player.press("r" + "a".repeat(16))
  player.wait(3)
  player.press(escape)
  expect player.sees("Kitchen          4.72 s")
}
