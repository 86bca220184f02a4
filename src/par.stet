// A window's par: a run of keys that wins it, and the time that this takes.
import ./round { Move, Round }

// A run has at most one key in each beat, so it's about four keys a second at its fastest.
pub const ticks_per_beat = 3

// The move that's made as a beat begins, if there is one.
pub type Beat = Move?

pub data Par { time: Duration, run: List<Beat> }

pub const beats: [Beat] = [
  none,
  :head(:left),
  :head(:still),
  :head(:right),
  :hop,
  :slide(:back),
  :slide(:forward),
  :turn(:back),
  :turn(:forward),
]

pub table symbol(beat: Beat) -> Char {
  none             => '·'
  :head(:left)     => '←'
  :head(:still)    => '↓'
  :head(:right)    => '→'
  :hop             => '↑'
  :slide(:back)    => 'A'
  :slide(:forward) => 'D'
  :turn(:back)     => 'S'
  :turn(:forward)  => 'W'
}

// `symbols` has one for each beat.
pub fn Par.new(time: Duration, symbols: Str) -> Par {
  run = symbols.char_list().map(written => {
    beats[beats.find_where(beat => symbol(beat) == written) else panic("that isn't a key")]
  })

  Par { time, run }
}

pub fn Par.is_met_by(self, best: Duration?) -> Bool { best is some(time) and time <= @time }

pub fn play_beat(edit round: Round, beat: Beat) {
  if beat is some(move) { round.play(move) }
  for _ in 0..ticks_per_beat { round.tick() }
}

expect Par(1s, "→·D").run == [some(Move.head(:right)), none, some(Move.slide(:forward))]
