// The choice of a window.
import ./moire { Moire }
import ./windows { Window }

// `preview` is the chosen window's pair of meshes, which drift behind the list.
pub type Menu { pub readonly chosen: Window, pub readonly preview: Moire }

pub fn Menu.new(take chosen: Window) -> Menu { Menu { preview: chosen.moire, chosen } }

pub fn Menu.tick(edit self) { @preview = @preview.slid(1) }
