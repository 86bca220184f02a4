// The state of the whole game, and what the player can do to it. It knows nothing of the terminal.
import ./best_times { BestTimes }
import ./menu { Menu }
import ./metronome { Metronome }
import ./practice { Practice }
import ./round { Move, Round }
import ./watch { Watch }

pub type Screen = menu | round(Round) | watch(Watch) | practice(Practice)

pub type Command =
  | move(Move)
  | pause
  | start
  | start_next
  | watch
  | take_over
  | leave
  | on_list(menu.Step)

pub type App {
  pub readonly screen: Screen,
  pub readonly menu: Menu,
  pub readonly best_times: BestTimes,
  pub metronome: Metronome,
}
  claim if @screen.shown_round() is some(round) { round.window == @menu.chosen }

  // Nothing that the game does loses a best time, or makes one worse.
  claim every method {
    every title, best in old @best_times.by_window { @best_times.matches_or_beats(title, best) }
  }

pub fn App.new(take best_times: BestTimes) -> App {
  claim result.best_times == best_times

  App { screen: :menu, menu: Menu(best_times), best_times, metronome: Metronome() }
}

// The round that's on the screen, whether it's the player's own, a par run or practice.
pub fn Screen.shown_round(self) -> read Round? {
  match self {
    :menu => none
    :round(round) => round
    :watch(watch) => watch.round
    :practice(practice) => practice.round
  }
}

pub fn App.is_playing(self) -> Bool {
  @screen.shown_round() is some(round) and round.phase is :playing
}

pub fn App.apply(edit self, command: Command) {
  // Best times: only a win sets one, and never in watching or practice.
  claim @keeps_fair_times(old @best_times)
  claim if old @screen is :watch(_) | :practice(_) or command is :watch {
    @best_times == old @best_times
  }

  // Screens: where each command leads. A round that counts always begins afresh, so it's never a
  // par run's, and practice is forgotten as soon as its screen is left.
  claim match command {
    :move(_) | :pause => @screen.carries_on_from(old @screen, command)
    :start | :start_next => @screen is :round(own) and own.is_fresh()
    :watch => @screen is :watch(_)
    :take_over => @has_taken_over(old self)
    :leave => @screen is :menu
    :on_list(_) => @screen == old @screen
  }

  // Moves: the player's round or practice gets just the one that was asked for, and no tick.
  claim before Round.play(_, move) { command is not :move(_) or command == :move(move) }
  claim if command is :move(_) | :pause {
    Round.play.calls.size
        == (if old @screen is :round(_) | :practice(_) and command is :move(_) { 1 } else { 0 })
      and Round.tick never called
  }

  match command {
    :move(move) => match edit @screen {
      :menu | :watch(_) => {}
      :round(round) => round.play(move)
      :practice(practice) => practice.play(move)
    }
    :pause => match edit @screen {
      :menu => {}
      :round(round) => round.toggle_pause()
      :watch(watch) => watch.toggle_pause()
      :practice(practice) => practice.toggle_pause()
    }
    :start => @screen = :round(Round(@menu.chosen))
    :start_next => {
      @menu.choose_next()
      @screen = :round(Round(@menu.chosen))
    }
    :watch => @screen = :watch(Watch(@menu.chosen))
    :take_over => @take_over()
    :leave => {
      @screen = :menu
      @menu.reset()
    }
    :on_list(step) => if @screen is :menu { @menu.apply(step) }
  }

  if command is :start | :start_next | :watch { @metronome.reset() }
  @record_any_win()
}

pub fn App.tick(edit self) {
  claim @keeps_fair_times(old @best_times)

  // A round gets one tick, and no move that the player didn't make.
  claim if old @screen is not :watch(_) {
    Round.tick.calls.size == (if old @screen is :round(_) | :practice(_) { 1 } else { 0 })
      and Round.play never called
  }

  claim if old @screen is :round(_) { @screen is :round(_) }
  claim if old @screen is :round(before) | :practice(Practice { round: before, .. }) {
    @screen is :round(after) | :practice(Practice { round: after, .. })
      and after.window == before.window
      and after.pane.moire == before.pane.moire
      and if before.phase is :playing { after.time == before.time + 80ms } else { after == before }
  }

  // Watching never sets or changes a best time, even as the run wins.
  claim if old @screen is :watch(_) { @screen is :watch(_) and @best_times == old @best_times }

  // Nor does practice, and it keeps the moment to go back to.
  claim if old @screen is :practice(before) {
    @screen is :practice(after)
      and after.handover == before.handover
      and @best_times == old @best_times
  }

  match edit @screen {
    :menu => @menu.tick()
    :round(round) => round.tick()
    :watch(watch) => watch.tick()
    :practice(practice) => practice.tick()
  }

  @record_any_win()
}

// Takes in the times that other games have saved.
pub fn App.merge_times(edit self, saved: BestTimes) {
  claim identical(self, App { ..old self, best_times: @best_times })
  claim every title, best in saved.by_window { @best_times.matches_or_beats(title, best) }

  // No time is made up.
  claim every title, best in @best_times.by_window {
    (old @best_times.by_window).get(title) == best or saved.by_window.get(title) == best
  }

  @best_times.merge(saved)
}

// A win in the player's own round always counts, for its own window and with its own time. Nothing
// else changes a best time.
spec fn App.keeps_fair_times(self, before: BestTimes) -> Bool {
  if @screen is :round(round) and round.phase is :won {
    @best_times.is_after(before, round.window.title, round.time)
  } else {
    @best_times == before
  }
}

// A move or a pause stays on its screen. Practice keeps its moment to go back to, and the player's
// moves do nothing to a par run.
spec fn Screen.carries_on_from(self, before: Screen, command: Command) -> Bool {
  match before {
    :menu => self is :menu
    :round(earlier) => self is :round(round) and is_same_moment(round, earlier, command)
    :watch(_) => self is :watch(_) and (command is :pause or self == before)
    :practice(earlier) => self is :practice(practice)
      and is_same_moment(practice.round, earlier.round, command)
      and practice.handover == earlier.handover
  }
}

// It's the same round at the same time, and a pause moves nothing in it.
spec fn is_same_moment(after: Round, before: Round, command: Command) -> Bool {
  after.window == before.window
    and after.time == before.time
    and after.pane.blind_rows == before.pane.blind_rows
    and if command is :pause { after.stands_as(before) }
}

// Taking over moves nothing, collects nothing and takes no time. Going back gives the same moment.
// Anywhere else, T does nothing.
spec fn App.has_taken_over(self, before: App) -> Bool {
  match before.screen {
    :watch(watch) if watch.round.phase is :paused | :playing => @is_waiting_at_handover()
      and @screen is :practice(practice)
      and practice.round.stands_as(watch.round)
      and @metronome == before.metronome
    :practice(earlier) => @is_waiting_at_handover()
      and @screen is :practice(practice)
      and practice.handover == earlier.handover
    else => @screen == before.screen and @menu == before.menu and @metronome == before.metronome
  }
}

spec fn App.is_waiting_at_handover(self) -> Bool {
  @screen is :practice(practice)
    and practice.is_waiting
    and practice.round == practice.handover.round
    and practice.round.phase is :paused
    and @metronome.since_tick == practice.handover.metronome.since_tick
}

// In practice, this takes over again at the same moment.
fn App.take_over(edit self) {
  if @screen is :watch(watch) and not watch.round.is_over() {
    @screen = :practice(Practice(watch.round, @metronome))
  } else if edit @screen is :practice(practice) {
    practice.go_back()
    @metronome.rewind_to(practice.handover.metronome)
  }
}

fn App.record_any_win(edit self) {
  if @screen is :round(round) and round.phase is :won {
    @best_times.record(round.window.title, round.time)
  }
}
