// These tests remove, replace and link the save, before and during a sitting of the real main.
import file_details
import io
import server/scenarios { read_file_bytes, write_file }
import ./main
import ./sittings { check_shows, press, quit, refusal, save_file, screen, sit_down }
import ./typing { log_lines }

const sample_file = "games/mine/price-of-bridges.save"

fn save_path() -> Path { "games/price-of-bridges.save" }

// Leaves a save of a game under way and a log in games/mine, and returns its bytes.
fn make_sample() -> List<u8> {
  quit(sit_down("--seed 1", "--saves games/mine"), "\rbayB>q")
  read_file_bytes(sample_file) else panic("it saved")
}

fn check_resumes_sample(saves: Str = "--saves games") {
  sitting = sit_down(saves: saves)
  check_shows(sitting, "", ["Welcome back to marsh 1.", "8:20", "Purse 13"])
  expect log_lines(press(sitting, "l")) == ["Played 1, won 0", "Marsh 1: gave up on day 1"]
  quit(sitting)
}

test "a save that's a link is refused, wherever it leads" with scenarios {
  scenarios.run(main.main, autostart: false, () => {
    sample = make_sample()
    write_file("outside", sample)
    target: Path = each(
      "mine/price-of-bridges.save",
      "../outside",
      "nothing",
      "../nothing",
      "price-of-bridges.save",
      "mine",
    )

    file_details.make_symlink(target, save_path())
    line = refusal("--saves games")
    expect ["link", save_file, "--saves"].all(text => line.contains(text))
    expect file_details.link_target(save_path()) == target.display().bytes
    expect io.list_names("games") == ["mine", "price-of-bridges.save"]
    expect read_file_bytes(sample_file) == sample and read_file_bytes("outside") == sample
  })
}

test "a folder that's reached through a link is the same folder" with scenarios {
  scenarios.run(main.main, autostart: false, () => {
    _ = make_sample()
    file_details.make_symlink("games/mine", "linked")
    check_resumes_sample("--saves linked")
    _ = sit_down(saves: "--saves games/mine")
    expect refusal("--saves linked").contains("already running")
  })
}

type Shortcut = to_folder | to_save | to_another_link | second_name

// Makes this shortcut to the sample, and returns the folder in which to start a copy that takes it.
fn Shortcut.make(self) -> Str {
  match self {
    :to_folder => file_details.make_symlink("games/mine", "linked")
    :to_save => file_details.make_symlink("mine/price-of-bridges.save", save_path())
    :to_another_link => {
      file_details.make_symlink("mine/price-of-bridges.save", "games/step")
      file_details.make_symlink("step", save_path())
    }
    :second_name => file_details.make_hard_link("games/mine/price-of-bridges.save", save_path())
  }

  if self == :to_folder { "linked" } else { "games" }
}

test "however a second copy reaches the save, a game that ended stays in its log" with scenarios {
  scenarios.run(main.main, autostart: false, () => {
    _ = make_sample()
    other_folder = each(Shortcut.all).make()
    owner = sit_down(saves: "--saves games/mine")
    visitor = sit_down(saves: "--saves {other_folder}")
    quit(owner, "ayq")
    if visitor.exit_code() is none { _ = press(visitor, "w") }

    sitting = sit_down(saves: "--saves games/mine")
    expect screen(sitting).contains("You peddle cheese")
    expect log_lines(press(sitting, "l"))[0] == "Played 2, won 0"
  })
}

test "a save that arrives while the help shows isn't written over" with scenarios {
  scenarios.run(main.main, autostart: false, () => {
    sample = make_sample()
    sitting = sit_down("--seed 2")
    io.rename("games/mine/price-of-bridges.save", save_path())
    check_shows(sitting, "\rb", ["Purse 37", "Not saved"])
    check_shows(sitting, "q", ["Quit without saving?"])
    quit(sitting, "y")
    expect read_file_bytes(save_file) == sample
    check_resumes_sample()
  })
}

test "nor is the save that a new link leads to" with scenarios {
  scenarios.run(main.main, autostart: false, () => {
    sample = make_sample()
    sitting = sit_down("--seed 2")
    _ = Shortcut.to_save.make()
    check_shows(sitting, "\rb", ["Not saved"])
    expect read_file_bytes(sample_file) == sample
  })
}

// Changes the bytes of the save, which stays the same file, as cp does.
fn overwrite(contents: [u8]) {
  file = io.open_to_write(save_path())
  file.resize(0)
  file.add(contents)
}

test "what's copied over the save stays until she removes it, and then saves catch up"
    with scenarios {
  scenarios.run(main.main, autostart: false, () => {
    sample = make_sample()
    stranger: List<u8> = each(sample, copy "hello".bytes, [])
    sitting = sit_down("--seed 2")
    _ = press(sitting, "\rb")
    overwrite(stranger)
    for keys in ["u", "w", "ay"] {
      check_shows(sitting, keys, ["Not saved"])
      expect read_file_bytes(save_file) == stranger
    }

    io.remove(save_path())
    expect not press(sitting, "w").contains("Not saved")
    quit(sitting)

    resumed = sit_down()
    check_shows(resumed, "", ["Welcome back to marsh 2.", "9:00", "Purse 40"])
    expect log_lines(press(resumed, "l")) == ["Played 1, won 0", "Marsh 2: gave up on day 1"]
  })
}
