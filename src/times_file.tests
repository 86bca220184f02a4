// Where the game looks for its file of times, and what it makes of what's there.
import file_details
import system
import server/scenarios { main_host, read_file, run_command, write_file }
import ./game {
  file_with, kitchen_in, press, quit, saved_file, saved_folder, start_game, wait_for, win_kitchen,
}
import ./main { on_bare_machine, on_machine }
import ./typing { Room, down, enter, escape }

fn make_link(target: Str, at: Str) {
  main_host().edit_disk(disk => with Fs, Disk, FileInfo, FileControl = edit disk {
    file_details.make_symlink(system.any_path(target), system.any_path(at))
  })
}

// ## Which folder

test "the times are kept in the first folder that's set" with scenarios {
  (settings, folder) = each(
    (["XDG_STATE_HOME=/state", "LOCALAPPDATA=/local"], "/state"),
    (["OTHER=/state", "LOCALAPPDATA=/local"], "/local"),
  )
  on_machine(settings, () => {
    win_kitchen(start_game())
    expect read_file("{folder}/interference/best-times.json") == kitchen_in(4720)
    expect read_file(saved_file) is none
  })
}

test "a relative XDG_STATE_HOME counts as unset" with scenarios {
  on_machine(["XDG_STATE_HOME=rel"], () => {
    win_kitchen(start_game())
    expect read_file("rel/interference/best-times.json") is none
    expect read_file(saved_file) == kitchen_in(4720)
    wait_for(start_game(), "Kitchen          4.72 s")
  })
}

test "no setting makes the times depend on the folder that the game starts in" with scenarios {
  not_absolute: [Str] = ["", "rel", ".", "../up", "~/state"]
  (state, local) = (each(not_absolute + ["/state"]), each(not_absolute + ["/local"]))
  on_machine(["XDG_STATE_HOME={state}", "LOCALAPPDATA={local}"], () => {
    write_file("/state/interference/best-times.json", kitchen_in(1000))
    write_file("/local/interference/best-times.json", kitchen_in(2000))
    write_file(saved_file, kitchen_in(3000))
    seconds = if state == "/state" { 1 } else if local == "/local" { 2 } else { 3 }
    wait_for(start_game(), "Kitchen          {seconds}.00 s")
  })
}

test "a relative HOME is used as it's given" with scenarios {
  on_bare_machine(["HOME=rel"], () => {
    write_file("rel/.local/state/interference/best-times.json", kitchen_in(8400))
    wait_for(start_game(), "Kitchen          8.40 s")
  })
}

test "the game won't start with nowhere to keep the times" with scenarios {
  on_bare_machine([], () => {
    result = run_command("")
    expect result.exit_code == 2 and result.stderr.contains("HOME: it isn't set")
  })
}

// ## Reading it at the start

// Times are saved by title, so a window that's renamed would lose its time.
test "each window shows the time that an earlier game saved for it" with scenarios {
  titles = Room.all.map(room => room.title)
  on_machine(() => {
    times = List.filled_by(titles.size, index => ("{titles[index]}", 1000 * (index + 1)))
    write_file(saved_file, file_with(times))
    game = start_game()
    for index in 0..titles.size {
      press(game, enter, "Best {index + 1}.00 s")
      press(game, escape, "choose")
      game.type_text(down)
    }
  })
}

test "a damaged file of times is named, and left alone" with scenarios {
  damaged = each("", "shopping list", kitchen_in(-1))
  on_machine(() => {
    write_file(saved_file, damaged)
    result = run_command("")
    expect result.exit_code == 1 and result.stderr.contains(saved_file)
    expect read_file(saved_file) == damaged
  })
}

test "a folder in the place of the file is named once, and isn't taken for a missing file"
    with scenarios {
  on_machine(() => {
    write_file("{saved_file}/inside", "")
    result = run_command("")
    expect result.exit_code == 1
    expect result.stderr == "interference: can't read {saved_file}: it's a folder\n"
  })
}

table Obstacle   | reason: Str {
  folder         | "it's a folder"
  file_as_folder | "it isn't a folder"
  no_access      | "access is denied"
  not_json       | "must be JSON"
  negative_time  | "a time is negative"
  link_out       | "it's a link out of its folder"
  loop_of_links  | "the path or the operation is invalid"
}

fn Obstacle.put_in_place(self) {
  match self {
    :folder => write_file("{saved_file}/inside", "")
    :file_as_folder => write_file(saved_folder, "")
    :no_access => {
      write_file(saved_file, kitchen_in(9000))
      main_host().edit_disk(disk => disk.denied.push(saved_file))
    }
    :not_json => write_file(saved_file, "shopping list")
    :negative_time => write_file(saved_file, kitchen_in(-1))
    :link_out | :loop_of_links => {
      write_file("{saved_folder}/other", "")
      make_link(if self is :link_out { ".." } else { saved_file }, at: saved_file)
    }
  }
}

test "whatever stops a read, the message has the file once and the reason" with scenarios {
  obstacle = each(Obstacle.all)
  on_machine(() => {
    obstacle.put_in_place()
    result = run_command("")
    expect result.exit_code == 1 and result.stderr.contains(obstacle.reason)
    expect result.stderr.count(saved_file) == 1
  })
}

// ## Links

test "a link out of the folder is refused in one line, which says what to do" with scenarios {
  on_machine(() => {
    write_file("/dotfiles/times.json", kitchen_in(8400))
    write_file("{saved_folder}/other", "")
    make_link("/dotfiles/times.json", at: saved_file)
    result = run_command("")
    expect result.exit_code == 1
    expect result.stderr
      == "interference: can't read {saved_file}: it's a link out of its folder, so link the folder instead\n"
    expect read_file("/dotfiles/times.json") == kitchen_in(8400)
  })
}

test "a linked folder works, and so does a link within the folder" with scenarios {
  (file, target, at) = each(
    ("/dotfiles/best-times.json", "/dotfiles", saved_folder),
    ("{saved_folder}/mine.json", "mine.json", saved_file),
  )
  on_machine(() => {
    write_file("/home/player/.local/state/other", "")
    write_file(file, kitchen_in(8400))
    make_link(target, at)
    game = start_game()
    wait_for(game, "Kitchen          8.40 s")
    win_kitchen(game)
    expect quit(game) == 0 and read_file(file) == kitchen_in(4720)
  })
}
