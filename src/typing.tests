// What the tests type: the bytes that a terminal sends for each key, and the keys that choose each
// window.
import ./house
import ./round { Move }
import ./street
import ./windows { Window }

pub const up = "\x1b[A"
pub const down = "\x1b[B"
pub const right = "\x1b[C"
pub const left = "\x1b[D"
pub const enter = "\r"
pub const escape = "\x1b"
pub const backspace = "\x7f"
pub const ctrl_a = "\x01"
pub const ctrl_c = "\x03"
pub const ctrl_z = "\x1a"

pub fn with_alt(key: Str) -> Text { escape + key }

// The keys that play a round.
pub table Press | key: Str | move: Move? {
  walk_left     | left     | :head(:left)
  stop          | down     | :head(:still)
  walk_right    | right    | :head(:right)
  hop           | " "      | :hop
  slide_back    | "a"      | :slide(:back)
  slide_forward | "d"      | :slide(:forward)
  turn_back     | "s"      | :turn(:back)
  turn_forward  | "w"      | :turn(:forward)
  pause         | "p"      | none
}

pub type Presses = List<Press> where it.size <= 24

pub fn key_for(move: Move) -> Str {
  (Press.all.first_where(press => press.move == move) else panic("no key makes that move")).key
}

// The house's windows, as they're listed. Times are saved by title, so these mustn't change.
pub table Room | title: Str {
  kitchen      | "Kitchen"
  pantry       | "Pantry"
  nursery      | "Nursery"
  landing      | "Landing"
  bathroom     | "Bathroom"
  attic        | "Attic"
  skylight     | "Skylight"
}

expect Room.all.map(room => "{room.title}") == house.all.map(window => window.title)

// This starts from the list, with Kitchen chosen.
pub fn keys_to_choose(title: Str) -> Text {
  if title.strip_prefix("No. ") is some(digits) { return "{digits}" }
  down.repeat(Room.all.find_where(room => room.title == title) else panic("no such window"))
}

pub fn window_called(title: Str) -> Window {
  if title.strip_prefix("No. ")?.to_int() is some(number) { return street.window(number) }
  house.all.first_where(window => window.title == title) else panic("no such window")
}

// This rides Kitchen's first band out of the bottom, and the gnat falls within three ticks.
pub const kitchen_fall = "a".repeat(16)

// Each burst of keys, and the ticks that follow it. These make 59 ticks, which is 4.72 s.
pub const kitchen_win: List<(Text, Size)> = [
  (right, 13),
  ("d".repeat(10), 15),
  ("d".repeat(6), 15),
  ("a".repeat(24), 16),
]
