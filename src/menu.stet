// The choice of a window.
import ./moire { Moire }
import ./street
import ./windows { Window }

pub type Digit = Int where 0 <= it <= 9

pub type Menu {
  pub readonly chosen: Window,
  // The chosen window's pair of meshes, which drift behind the list.
  pub readonly preview: Moire,
  // The number that the last few keys made, if they were digits.
  typed: street.Number? = none,
}

pub fn Menu.new(take chosen: Window) -> Menu { Menu { preview: chosen.moire, chosen } }

pub fn Menu.tick(edit self) { @preview = @preview.slid(1) }

pub fn Menu.type_digit(edit self, digit: Digit) {
  @typed = with_digit(@typed, digit)
  if @typed is some(number) { self = Menu { ..Menu(street.window(number)), typed: number } }
}

pub fn Menu.end_number(edit self) { @typed = none }

fn with_digit(typed: street.Number?, digit: Digit) -> street.Number? {
  // A fourth digit starts a new number, and a 0 that would start one is ignored.
  claim if typed is some(number) and number < 100 {
    result is some(longer) and longer == 10 * number + digit
  } else if digit == 0 {
    result is none
  } else {
    result is some(fresh) and fresh == digit
  }

  street.Number.of(10 * (typed else 0) + digit) else street.Number.of(digit)
}
