// The list of windows, and the order that they're played in: the house, and then the street.
import ./best_times { BestTimes }
import ./house
import ./moire { Moire }
import ./street
import ./windows { Window }

pub type Digit = Int where 0 <= it <= 9

pub type Step = along_list(places: Int) | along_street(places: Int) | type_digit(Digit) | end_number

// It lasts through a round, whose window is the chosen one.
pub type Menu {
  pub readonly chosen: Window,
  // The chosen window's pair of meshes, which drift behind the list.
  pub readonly preview: Moire,
  // The one on the list's last line, which is the last of the street's to have been chosen.
  street_window: Window,
  // The number that the last few keys made, if they were digits.
  typed: street.Number? = none,
}

pub fn Menu.new(best_times: BestTimes) -> Menu {
  street_window = street.window(street.first_unwon(best_times))
  Menu { chosen: house.kitchen, preview: house.kitchen.moire, street_window }
}

pub fn Menu.listed(self) -> List<Window> { house.all + [@street_window] }

pub fn Menu.tick(edit self) { @preview = @preview.slid(1) }

pub fn Menu.apply(edit self, step: Step) {
  match step {
    :along_list(places) => @choose(@listed_neighbor(places))
    :along_street(places) => if @chosen.number is some(number) {
      @choose(street.window(street.neighbor(number, places)))
    }
    :type_digit(digit) => {
      typed = with_digit(@typed, digit)
      if typed is some(number) { @choose(street.window(number)) }
      @typed = typed
    }
    :end_number => @typed = none
  }
}

pub fn Menu.choose_next(edit self) { @choose(window_after(@chosen)) }

// The bands go back to where the window starts them, and a digit starts a new number.
pub fn Menu.reset(edit self) { (@preview, @typed) = (@chosen.moire, none) }

fn Menu.choose(edit self, take window: Window) {
  if window.number is not none { @street_window = window }
  @chosen = window
  @reset()
}

// Returns the window that's this many lines further down. After the last comes the first.
fn Menu.listed_neighbor(self, places: Int) -> Window {
  listed = @listed()
  line = listed.find(@chosen) else panic("the chosen window is always on the list")
  listed[(line + places).floor_mod(listed.size)]
}

// The street comes after the house, and after the street it all starts again.
fn window_after(window: Window) -> Window {
  if window.number is some(number) {
    return street.window(street.Number.of(number + 1) else return house.kitchen)
  }

  index = house.all.find(window) else panic("a window with no number is in the house")
  if index + 1 < house.all.size { house.all[index + 1] } else { street.window(1) }
}

fn with_digit(typed: street.Number?, digit: Digit) -> street.Number? {
  // A fourth digit starts a new number, and a 0 that would start one is ignored.
  claim if typed is some(number) and number < 100 {
    result is some(longer) and longer == 10 * number + digit
  } else if digit == 0 {
    result is none
  } else {
    result is some(fresh) and fresh == digit
  }

  street.Number.of(10 * (typed else 0) + digit) else street.Number.of(digit)
}
