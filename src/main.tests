// Starting and ending the program, and playing it through. Each other rule has its tests beside the
// module that keeps it.
import tasks
import server/scenarios { read_file, run_command }
import ./game { file_with, press, saved_file, screen_of, start_game, type_par_run, wait_for }
import ./house
import ./search
import ./typing { ctrl_c, enter, escape, key_for, window_called }

// Runs the scene on a simulated machine that has the game installed.
pub fn on_machine(settings: [Str] = [], scene: fn()) {
  on_bare_machine(["HOME=/home/player"] + settings, scene)
}

// The same, with no HOME but what the settings give.
pub fn on_bare_machine(settings: [Str], scene: fn()) {
  scenarios.run(main, autostart: false, settings, scene)
}

// ## Starting and ending

test "--help prints the usage, and an operand is refused" with scenarios {
  on_machine(() => {
    (help, refused) = (run_command("--help"), run_command("x"))
    expect help.exit_code == 0 and help.stdout.lower_ascii().contains("usage: interference")
    expect refused.exit_code == 2 and refused.stderr.contains("it doesn't take any operands")
  })
}

test "with no terminal, the game says so and exits with 1" with scenarios {
  on_machine(() => {
    result = run_command("")
    expect result.exit_code == 1 and result.stderr.contains("can't use the terminal")
  })
}

test "Ctrl-C ends the game with 130" with scenarios {
  on_machine(() => {
    game = start_game()
    game.type_text(ctrl_c)
    expect game.wait_for_exit(5s) == 130
  })
}

// ## Winning the house

test "typing four keys a second wins each window in turn, and saves its time" with scenarios {
  set_time_limit(120s)
  wins = house.all.map(window => search.find_a_win(window) else panic("no win was found"))
  on_machine(() => {
    game = start_game()
    var times = List<(Text, Int)>()
    for win in wins {
      game.type_text(enter)
      for index, move in win.moves {
        game.type_text(key_for(move))

        // The first key starts the clock, and the others come halfway between two ticks.
        _ = tasks.sleep(if index == 0 { 280ms } else { 240ms })
      }

      times.push((win.round.window.title, win.round.time.ms()))
      expect read_file(saved_file) == file_with(times)
    }
  })
}

test "typing each par run wins the house, and goes on to the street" with scenarios {
  set_time_limit(120s)
  on_machine(() => {
    game = start_game()
    for window in house.all + [window_called("No. 1")] {
      press(game, enter, window.hint)
      type_par_run(game, window)
      wait_for(game, "All the jam in {window.par.time.float_seconds().to_fixed(2)} s")
    }

    press(game, escape, "choose")
    expect screen_of(game).text().count("★") == 8
    wait_for(start_game(), "No. 2 ")
  })
}
