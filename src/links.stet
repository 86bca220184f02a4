// Follows symbolic links by hand. The program's limits refuse one that leads out of its folder, but
// any call that meets it there prints advice that's meant for a programmer.
import file_details
import system

// Linux takes any more than this for a loop.
const max_links = 40

// Whether a file that's directly in the folder is a link that ends outside it. Nothing out there
// can be looked at, so one that only comes back by way of another link out there counts too.
pub fn leads_out(folder: Path, file: Path) -> Bool {
  claim never uses files except [files.read]

  :ok(real_path) = Disk.real_path(folder) else return false
  (home, home_as_named) = (names_in(real_path), names_in(folder.display()))
  var at = copy home, still_to_follow = copy names_in(file.display()).last_items(1), links = 0
  while not still_to_follow.is_empty() {
    next = still_to_follow.remove(0)
    if next == ".." { _ = at.pop() } else { at.push(next) }
    if at == home_as_named { at = copy home }
    if below(home, at) is some(path) and target_of(folder, path) is some(target) {
      links += 1
      if links > max_links { return false }
      if target.starts_with("/") { at.clear() } else { _ = at.pop() }
      still_to_follow = names_in(target) + still_to_follow
    }
  }

  below(home, at) is none
}

fn names_in(path: Str) -> List<Text> {
  path.split('/').filter(name => name != "" and name != ".").map(name => "{name}")
}

// Returns the path from `home` down to `place`, or none if that's somewhere else.
fn below(home: [Text], place: [Text]) -> Text? {
  if place.first_items(home.size) == home { place[home.size..].join("/") } else { none }
}

// Returns none if it isn't a link. If it can't be looked at, reading it will say why.
fn target_of(folder: Path, path: Str) -> Text? {
  target = file_details.link_target(try folder.inside(path)) catch _ { return none }
  system.decode_file_name(target)
}
