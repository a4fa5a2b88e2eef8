// These tests remove, replace and link the save and its folder, before and during a sitting of the
// real main. The last ones then quit.
import file_details
import io
import sim
import server/scenarios { HostProcess, read_file_bytes, set_disk_fault, write_file }
import ./main
import ./sittings {
  check_shows, first_board, kill_and_restart, press, quit, refusal, save_file, screen, sit_down,
}
import ./typing { log_lines }

const sample_file = "games/mine/price-of-bridges.save"

// Leaves a save of a game under way and a log in games/mine, and returns its bytes.
fn make_sample() -> List<u8> {
  quit(sit_down("--seed 1", "--saves games/mine"), "\rbayB>q")
  read_file_bytes(sample_file) else panic("it saved")
}

fn check_resumes_sample(saves: Str = "--saves games") {
  sitting = sit_down(saves: saves)
  check_shows(sitting, "", ["Welcome back to marsh 1.", "8:20", "Purse 13"])
  expect log_lines(press(sitting, "l")) == ["Played 1, won 0", "Marsh 1: gave up on day 1"]
  quit(sitting)
}

test "a save that's a link is refused, wherever it leads" with scenarios {
  scenarios.run(main.main, autostart: false, () => {
    sample = make_sample()
    write_file("outside", sample)
    target: Path = each(
      "mine/price-of-bridges.save",
      "../outside",
      "nothing",
      "../nothing",
      "price-of-bridges.save",
      "mine",
    )

    file_details.make_symlink(target, save_file)
    line = refusal("--saves games")
    expect ["link", save_file, "--saves"].all(text => line.contains(text))
    expect file_details.link_target(save_file) == target.display().bytes
    expect io.list_names("games") == ["mine", "price-of-bridges.save"]
    expect read_file_bytes(sample_file) == sample and read_file_bytes("outside") == sample
  })
}

test "a folder that's reached through a link is the same folder" with scenarios {
  scenarios.run(main.main, autostart: false, () => {
    _ = make_sample()
    file_details.make_symlink("games/mine", "linked")
    check_resumes_sample("--saves linked")
    _ = sit_down(saves: "--saves games/mine")
    expect refusal("--saves linked").contains("already running")
  })
}

type Shortcut = to_folder | to_save | to_another_link | second_name

// Makes this shortcut to the sample, and returns the folder in which to start a copy that takes it.
fn Shortcut.make(self) -> Str {
  match self {
    :to_folder => file_details.make_symlink("games/mine", "linked")
    :to_save => file_details.make_symlink("mine/price-of-bridges.save", save_file)
    :to_another_link => {
      file_details.make_symlink("mine/price-of-bridges.save", "games/step")
      file_details.make_symlink("step", save_file)
    }
    :second_name => file_details.make_hard_link(sample_file, save_file)
  }

  if self == :to_folder { "linked" } else { "games" }
}

test "however a second copy reaches the save, a game that ended stays in its log" with scenarios {
  scenarios.run(main.main, autostart: false, () => {
    _ = make_sample()
    other_folder = each(Shortcut.all).make()
    owner = sit_down(saves: "--saves games/mine")
    visitor = sit_down(saves: "--saves {other_folder}")
    quit(owner, "ayq")
    if visitor.exit_code() is none { _ = press(visitor, "w") }

    sitting = sit_down(saves: "--saves games/mine")
    expect screen(sitting).contains("You peddle cheese")
    expect log_lines(press(sitting, "l"))[0] == "Played 2, won 0"
  })
}

test "a save that arrives while the help shows isn't written over" with scenarios {
  scenarios.run(main.main, autostart: false, () => {
    sample = make_sample()
    sitting = sit_down("--seed 2")
    io.rename(sample_file, save_file)
    check_shows(sitting, "\rb", ["Purse 37", "Not saved"])
    check_shows(sitting, "q", ["Quit without saving?"])
    quit(sitting, "y")
    expect read_file_bytes(save_file) == sample
    check_resumes_sample()
  })
}

test "a save that's linked into the folder while the help shows isn't written over" with scenarios {
  scenarios.run(main.main, autostart: false, () => {
    sample = make_sample()
    sitting = sit_down("--seed 2")
    _ = Shortcut.to_save.make()
    check_shows(sitting, "\rb", ["Not saved"])
    expect read_file_bytes(sample_file) == sample
  })
}

// Changes the bytes of the save, which stays the same file, as cp does.
fn overwrite(contents: [u8]) {
  file = io.open_to_write(save_file)
  file.resize(0)
  file.add(contents)
}

test "what's copied over the save stays until she removes it, and then saves catch up"
    with scenarios {
  scenarios.run(main.main, autostart: false, () => {
    sample = make_sample()
    stranger: List<u8> = each(sample, copy "hello".bytes, [])
    sitting = first_board(seed: 2)
    _ = press(sitting, "b")
    overwrite(stranger)
    for keys in ["u", "w", "ay"] {
      check_shows(sitting, keys, ["Not saved"])
      expect read_file_bytes(save_file) == stranger
    }

    io.remove(save_file)
    expect not press(sitting, "w").contains("Not saved")
    quit(sitting)

    resumed = sit_down()
    check_shows(resumed, "", ["Welcome back to marsh 2.", "9:00", "Purse 40"])
    expect log_lines(press(resumed, "l")) == ["Played 1, won 0", "Marsh 2: gave up on day 1"]
  })
}

// What she may leave in place of the save, and whether that keeps the program from saving.
table Leaving    | is_in_the_way: Bool {
  nothing        | false
  latest_save    | false
  empty_folder   | false
  earlier_save   | true
  sample         | true
  one_byte_off   | true
  link_to_latest | true
  broken_link    | true
  subfolder      | true
  named_pipe     | true
}

// The saves that she has copies of. The program wrote the last two in this sitting.
type Backups { sample: List<u8>, earlier: List<u8>, latest: List<u8> }

fn current_save() -> List<u8> { read_file_bytes(save_file) else panic("it saved") }

// Makes two moves in marsh 2, which take her to 9:00.
fn play_with_backups() -> (HostProcess, Backups) {
  sample = make_sample()
  sitting = first_board(seed: 2)
  _ = press(sitting, "b")
  earlier = current_save()
  _ = press(sitting, "w")
  (sitting, Backups { sample, earlier, latest: current_save() })
}

fn Leaving.leave(self, backups: Backups) {
  io.remove(save_file)
  match self {
    :nothing => {}
    :latest_save => write_file(save_file, backups.latest)
    :empty_folder => {
      io.remove_tree("games")
      io.make_folders("games")
    }
    :earlier_save => write_file(save_file, backups.earlier)
    :sample => write_file(save_file, backups.sample)
    :one_byte_off => {
      var damaged = copy backups.latest
      damaged[damaged.size - 1] ^= 1
      write_file(save_file, damaged)
    }
    :link_to_latest => {
      write_file("games/backup", backups.latest)
      file_details.make_symlink("backup", save_file)
    }
    :broken_link => file_details.make_symlink("nothing", save_file)
    :subfolder => io.make_folders(save_file)
    :named_pipe => file_details.make_pipe(save_file, 0o666)
  }
}

// Each thing in the folder, with the bytes of those that are files.
fn folder_contents() -> List<(Text, io.Stat, List<u8>?)> {
  io.list("games").map(entry => {
    bytes = if entry.stat.kind is :file { read_file_bytes("games/{entry.name}") } else { none }
    (entry.name, entry.stat, bytes)
  })
}

test "whatever she leaves in the folder, a move replaces only the program's latest save"
    with scenarios {
  scenarios.run(main.main, autostart: false, () => {
    (sitting, first_backups) = play_with_backups()
    var backups = first_backups
    for _ in 0..2 {
      leaving = each(Leaving.all)
      leaving.leave(backups)
      before = folder_contents()
      expect press(sitting, "w").contains("Not saved") == leaving.is_in_the_way
      expect (folder_contents() == before) == leaving.is_in_the_way
      if not leaving.is_in_the_way {
        backups.earlier = replace(edit backups.latest, current_save())
      }
    }
  })
}

// Whether a new save has been written beside the old one, ready to take its place.
fn has_draft() -> Bool {
  io.list("games").any(entry => entry.name.starts_with(".") and entry.stat.size > 0)
}

test "a save that arrives during a move is safe, but for the last instant of replacing another"
    with scenarios {
  scenarios.run(main.main, autostart: false, () => {
    (sitting, backups) = play_with_backups()
    is_replacing = each(false, true)
    if not is_replacing { io.remove(save_file) }
    operation = each(1..=30)
    (_, came_late) = sim.pause_at_file_operation(
      operation,
      1m,
      () => press(sitting, "w"),
      _ => {
        write_file(save_file, backups.sample)
        is_replacing and has_draft()
      },
    )

    if operation == 30 { expect came_late is none }  // So no operation was left out.
    if came_late == false { expect current_save() == backups.sample }
  })
}

test "a save that seemed to fail is still the program's own to replace" with scenarios {
  scenarios.run(main.main, autostart: false, () => {
    sitting = sit_down("--seed 2")
    _ = press(sitting, each("\r", "\rb"))
    _ = simulate(only: [:error], () => press(sitting, "ww"))
    expect not press(sitting, "w").contains("Not saved")
    quit(sitting)
    check_shows(sit_down(), "", ["Welcome back to marsh 2.", "11:00"])
  })
}

// Plays to 8:20, and then has the folder moved from under the program.
fn lose_the_folder() -> HostProcess {
  sitting = first_board()
  _ = press(sitting, ">")
  io.rename("games", "attic")
  expect press(sitting, "w").contains("Not saved")
  sitting
}

test "a copy that has lost its folder never replaces another copy's game" with scenarios {
  scenarios.run(main.main, autostart: false, () => {
    first = lose_the_folder()
    second = sit_down("--seed 2")
    expect press(first, "w").contains("Not saved")
    quit(second, "\rbq")
    expect press(first, "w").contains("Not saved")
    expect screen(sit_down()).contains("Welcome back to marsh 2.")
  })
}

test "a folder that's put back or made anew is saved in, and keeps other copies out"
    with scenarios {
  scenarios.run(main.main, autostart: false, () => {
    sitting = lose_the_folder()
    if each(true, false) { io.rename("attic", "games") } else { io.make_folders("games") }
    for _ in 0..2 { expect not press(sitting, "w").contains("Not saved") }
    expect refusal("--saves games").contains("already running")
    expect screen(kill_and_restart(sitting)).starts_with("Day 1 of 10  11:00")
  })
}

test "q writes the game and the log again if the save has gone" with scenarios {
  scenarios.run(main.main, autostart: false, () => {
    var sitting = first_board()
    _ = press(sitting, "bayB>")
    io.remove(save_file)
    quit(sitting)
    check_resumes_sample()

    sitting = sit_down()
    _ = press(sitting, "ay")
    io.remove(save_file)
    quit(sitting)
    sitting = sit_down()
    expect screen(sitting).contains("You peddle cheese")
    expect log_lines(press(sitting, "l"))[0] == "Played 2, won 0"
  })
}

test "q asks if the folder has gone, or holds another save" with scenarios {
  scenarios.run(main.main, autostart: false, () => {
    sample = make_sample()
    sitting = first_board(seed: 2)
    _ = press(sitting, "b")
    has_gone = each(true, false)
    if has_gone { io.remove_tree("games") } else { overwrite(sample) }
    check_shows(sitting, "q", ["Quit without saving?"])
    quit(sitting, "y")
    expect if has_gone { not io.exists("games") } else { current_save() == sample }
  })
}

test "with nothing to keep, q writes nothing and asks nothing" with scenarios {
  scenarios.run(main.main, autostart: false, () => {
    sample = make_sample()
    sitting = sit_down()
    if each(false, true) { write_file(save_file, sample) }
    before = folder_contents()
    quit(sitting)
    expect folder_contents() == before
  })
}

test "wherever she is and whatever became of the save, q asks unless it's there for next time"
    with scenarios {
  scenarios.run(main.main, autostart: false, () => {
    var (sitting, backups) = play_with_backups()

    // The board, the log, a question, a new board and the ending.
    _ = press(sitting, each("", "l", "a", "ay", "w".repeat(99)))
    if each(false, true) {
      sitting.signal(:kill)
      sitting = sit_down()
    }

    backups.latest = current_save()
    leaving = each(Leaving.all)
    leaving.leave(backups)
    if leaving.is_in_the_way {
      before = folder_contents()
      check_shows(sitting, "q", ["Quit without saving?"])
      quit(sitting, "y")
      expect folder_contents() == before
    } else {
      quit(sitting)
      expect current_save() == backups.latest
    }
  })
}

test "q needs no room on the disk unless the save has gone" with scenarios {
  scenarios.run(main.main, autostart: false, () => {
    (sitting, _) = play_with_backups()
    has_gone = each(false, true)
    if has_gone { io.remove(save_file) }
    set_disk_fault(:full, optional: true)
    if has_gone {
      check_shows(sitting, "q", ["Quit without saving?"])
      check_shows(sitting, "n", ["Not saved"])
      set_disk_fault(:ok)
    }

    quit(sitting)
    check_shows(sit_down(), "", ["Welcome back to marsh 2.", "9:00"])
  })
}

test "Ctrl-C neither asks nor tries a failed save again" with scenarios {
  scenarios.run(main.main, autostart: false, () => {
    sitting = first_board()
    _ = press(sitting, ">")
    overwrite("hello")
    check_shows(sitting, "w", ["Not saved"])
    io.remove(save_file)
    _ = press(sitting, "\x03")
    expect sitting.wait_for_exit(1s) == 130 and io.list_names("games").is_empty()
    expect not sitting.terminal_output().contains("without saving")
  })
}

test "q asks about a failed save even in a window that's too small" with scenarios {
  scenarios.run(main.main, autostart: false, () => {
    sitting = first_board()
    _ = press(sitting, ">")
    overwrite("hello")
    sitting.resize(79, 24)
    check_shows(sitting, "q", ["Quit without saving?"])
    request = press(sitting, "n")
    expect request.contains("Enlarge") and not request.contains("Quit without saving?")
    quit(sitting, "qy")
    expect current_save() == "hello".bytes
  })
}
