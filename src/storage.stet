// Keeps the best times in a file, which several games may share.
import io
import json { Json }
import settings
import system
import ./best_times { BestTimes }
import ./links

data Saved { milliseconds: Map<Text, Int> }
  where milliseconds.all((_, best) => best >= 0), "a time is negative"

Saved is Json { is_saved = true }

pub data LinkOut { file: Text }

LinkOut is Shown {
  fn text(self) -> LogLine {
    "{system.unquoted_line(@file)}: it's a link out of its folder, so link the folder instead"
  }
}

pub fn folder() -> Path {
  if_absolute(settings.path("XDG_STATE_HOME/interference"))
    else if_absolute(settings.path("LOCALAPPDATA/interference"))
    else settings.path("HOME/.local/state/interference")
    else fail settings.invalid("HOME", "it isn't set")
}

// A relative path would depend on where the game was started. Even on Windows, C:\a is /C/a here.
fn if_absolute(take path: Path?) -> Path? {
  if path is some(given) and given.display().starts_with("/") { path } else { none }
}

pub fn file_in(folder: Path) -> Path { "{folder}/best-times.json" }

pub fn load(folder: Path) -> BestTimes {
  claim never uses files except [files.read]

  file = file_in(folder)
  if links.leads_out(folder, file) { fail LinkOut { file: file.display() } }
  contents = io.read(file) catch io.Error { reason: :missing, .. } { return BestTimes {} }
  decode(contents)
}

// Another game may have saved since this one loaded, so each window keeps the better of its times.
// Nothing is written if the file has these times already, or better ones.
pub fn save(folder: Path, times: BestTimes, last_save_failed: Bool = false) {
  // The file only changes by an update, which takes turns with other games and is never half done.
  claim never uses files except [load, io.sync, io.make_private_folders, io.update]

  if times.by_window.is_empty() { return }
  if load(folder).covers(times) {
    // The save that failed may have put them there, and then not reached the disk.
    if last_save_failed { io.sync(folder) }
    return
  }

  io.make_private_folders(folder)
  io.update(file_in(folder), wait: 2s, contents => {
    var merged = if contents is some(bytes) { decode(bytes) } else { BestTimes {} }
    merged.merge(times)
    encode(merged)
  })
}

fn encode(times: BestTimes) -> List<u8> {
  milliseconds = Map.of_pairs(times.by_window.map((title, best) => (title, best.ms())))
  json.encode(Saved { milliseconds }).into_bytes()
}

fn decode(contents: [u8]) -> BestTimes {
  saved = json.decode_saved<Saved>(contents)
  times = saved.milliseconds.map((title, best) => (title, Duration.from_ms(best)))
  BestTimes { by_window: Map.of_pairs(times) }
}
