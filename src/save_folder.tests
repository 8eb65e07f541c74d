// These are scenes, in which runs of the real main share a simulated disk.
import file_details
import extra/tui
import server/scenarios {
  CommandResult, HostProcess, becomes_true, main_host, power_loss, read_file_bytes, remove_file,
  run_command, set_disk_fault, start_command, wait, write_file,
}
import ./campaign
import ./helpers { loose_intention, loose_level, shorter_winner }
import ./keystrokes { control_c, down, erase_line, escape, season, up }
import ./main

with scenarios

const save_path = "/state/small-print/career"
const changed_line = "the save was changed by something else"

// The game wrote this before saves listed their filled blanks. Level 1 is won with two hints, level
// 2 has had one, and level 6 has had three, under the wording "food except neglect".
const old_career: [u8] = embed "../test/old_career.bin"

fn in_scene(settings: [Str] = ["XDG_STATE_HOME=/state"], scene: fn()) {
  scenarios.run(main.main, autostart: false, settings: settings, scene)
}

fn screen(game: HostProcess) -> Text {
  var pane = tui.Pane.new(80, 24, 0)
  _ = pane.push(game.terminal_output().bytes)
  pane.frame(0).text()
}

// Types the keys, waits for the screen to show the text, and returns the screen.
fn press(game: HostProcess, keys: Str, expected: Str) -> Text {
  game.type_text(keys)
  wait(100ms)  // A key that followed Esc at once would be read as Alt and that key.
  _ = becomes_true(2s, () => screen(game).contains(expected))
  expect screen(game).contains(expected)
  screen(game)
}

// Starts the game, and waits for its list to show the text.
fn launch(expected: Str = "0 levels won", arguments: Str = "") -> HostProcess {
  game = start_command(arguments, has_terminal: true)
  _ = press(game, "", expected)
  game
}

// Goes to the list of levels, and quits.
fn quit(game: HostProcess) -> Int? {
  _ = press(game, escape, "q quit")
  game.type_text("q")
  game.wait_for_exit(2s)
}

fn save_contents() -> List<u8> { read_file_bytes(save_path) else panic("there's no save") }

// Expects the game to stop at once, with one line that has this reason.
fn expect_refusal(reason: Str) {
  game = start_command("", has_terminal: true)
  expect game.wait_for_exit(2s) == 1
  lines = game.stderr().lines().map(line => copy line)
  expect lines is [line] and line.contains(reason) and line.contains("--no-save")
}

// Kills the game, and starts it again.
fn relaunch(game: HostProcess, expected: Str) -> HostProcess {
  game.signal(:kill)
  launch(expected)
}

// Types a letter, so that no two saves are alike, and has the game save. Returns false if it says
// that it couldn't.
fn type_and_save(game: HostProcess) -> Bool {
  not press(game, "x?\r", "Season 1").contains("Not saved")
}

// Returns each row of the list of losses, as far as the firm's mark.
fn loss_rows(desk: Str) -> List<Text> {
  desk.lines().filter_map(line => {
    words = line.words().list()
    at = try words.find_where(word => word is "✓" | "✗")
    words[at..at + 5].join(" ")
  })
}

fn working_folder() -> List<Text> {
  main_host().run_function(() => io.list_names(".") catch e { panic("{e}") })
}

// Does something to the disk, as another program would.
fn meddle(change: fn() fails io.Error) {
  main_host().run_function(() => change() catch e { panic("{e}") })
}

// Puts a file in the save's place, in each of the ways that she might.
fn swap_save(contents: [u8]) {
  if each(true, false) { return write_file(save_path, contents) }
  write_file("/state/backup", contents)
  meddle(() => io.rename("/state/backup", "/state/small-print/career"))
}

test "a new career is saved at once, under XDG_STATE_HOME or else under HOME" {
  (variable, path) = each(
    ("XDG_STATE_HOME=/state", save_path),
    ("XDG_STATE_HOME=", "/home/ann/.local/state/small-print/career"),
    ("XDG_STATE_HOME=state", "/home/ann/.local/state/small-print/career"),
    ("OTHER=1", "/home/ann/.local/state/small-print/career"),
  )

  in_scene(["HOME=/home/ann", variable], () => {
    _ = launch()
    expect read_file_bytes(path) is not none
  })
}

test "--help and an unknown option don't make the save's folder" {
  in_scene(() => {
    help = run_command("--help")
    expect help.exit_code == 0 and help.stdout.contains("--no-save")
    expect run_command("--bogus") == CommandResult {
      exit_code: 2,
      stderr: "small-print: unknown option --bogus (see --help)\n",
    }

    meddle(() => { expect not io.exists("/state/small-print") })
  })
}

// The ways that a path in a variable may begin.
table Prefix | text: Str {
  root       | "/"
  doubled    | "//"
  bare       | ""
  here       | "./"
  above      | "../"
  tilde      | "~/"
  user       | "~"
  variable   | "$HOME/"
  space      | " /"
  backslash  | "\\"
  drive      | "C:/"
}

test "whatever the variables hold, the only save is under the first that's a full path" (
  state: Prefix?,
  home: Prefix?,
) {
  var variables = List<Text>()
  if state is some(prefix) { variables.push("XDG_STATE_HOME={prefix.text}state") }
  if home is some(prefix) { variables.push("HOME={prefix.text}home") }
  expected: List<Text> = match (state, home) {
    (some(:root | :doubled), _) => [save_path]
    (_, some(:root | :doubled)) => ["/home/.local/state/small-print/career"]
    else => []
  }

  in_scene(variables.map(variable => variable[..]), () => {
    before = working_folder()
    if expected.is_empty() { expect_refusal("there's nowhere to save") } else { _ = launch() }
    expect main_host().edit_disk(disk => disk.files.keys()) == expected
    expect working_folder() == before
  })
}

test "a desk is kept, however the game is stopped" {
  way = each("Ctrl-C", "SIGTERM", "SIGHUP", "end of input", "q")
  in_scene(() => {
    game = launch()
    before = press(game, "{down.repeat(5)}\r!!food exc", "2 of 5 words")
    match way {
      "Ctrl-C" => game.type_text(control_c)
      "SIGTERM" => game.signal(:term)
      "SIGHUP" => game.signal(:hup)
      "end of input" => game.close_input()
      else => expect quit(game) == 0
    }

    expect game.wait_for_exit(2s) is not none
    expect not save_contents().contains("unless sealed")
    again = launch("respects a tight lid")
    expect press(again, "\r", "Hint: food except cause? unless packing?") == before
    _ = press(again, "ept neglect unless sealed{season}", "Won in 1 season, with 2 hints")
  })
}

test "hints are kept as they showed, though the wording that chose them has gone" {
  hint = "Hint: cargo? except cause? unless sealed"
  in_scene(() => {
    game = launch()
    _ = press(game, "{down.repeat(5)}\rfood except neglect!!", hint)
    _ = press(game, "{erase_line}food?", "How to play")

    again = relaunch(game, "q quit")
    expect press(again, "\r", hint).contains("1 of 5 words")
    _ = press(again, "!", "Hint: cargo? except neglect unless sealed")
  })
}

test "an old save opens with the hints that it showed, and goes on from them" {
  in_scene(() => {
    write_file(save_path, old_career)
    game = launch("won in 1 season, with 2 hints")
    _ = press(game, "\r", "Hint: food except neglect unless packing?")

    again = relaunch(game, "1 level won")
    _ = press(again, "\r", "Hint: food except neglect unless packing?")
    _ = press(again, "!", "Hint: food except neglect unless sealed")
    _ = press(again, " unless sealed{season}", "Won in 1 season, with 4 hints")
    _ = press(again, escape, "2 levels won")
    _ = press(again, "{up.repeat(4)}\r", "Hint: cargo? cause? cause?")
  })
}

test "a replay and its record are kept" {
  in_scene(() => {
    game = launch()
    before = press(game, "\rfood{season} silk{season}r!", "Hint: cargo? cargo?")
    expect quit(game) == 0

    again = launch("1 level won")
    expect screen(again).contains("won in 2 seasons, unaided")
    expect press(again, "\r", "Season 1") == before
    won = press(again, "silk food{season}", "Won in 1 season, with 1 hint")
    expect won.contains(
      "record: 2 seasons, unaided, the first time, and 2 words at best\n food silk"
    )
  })
}

test "each desk keeps its chart open, but only for that run" {
  in_scene(() => {
    game = launch()
    _ = press(game, "\r={escape}", "q quit")
    expect press(game, "{down}\r", "CARGOES").contains("Draper")
    _ = press(game, escape, "q quit")
    _ = press(game, "{up}\r", "EVERY POSSIBLE LOSS")
    expect quit(game) == 0
    expect press(launch(), "\r", "CARGOES").contains("Grocer")
  })
}

test "a commission's shortest wording outlasts longer replays and a restart" {
  var career = App(campaign.levels(), 1).saved()
  career.desks[12] = App([loose_level()], 1).saved().desks[0]
  career.last_opened = 12
  in_scene(() => {
    write_file(save_path, saved.encode(career))
    game = launch()
    expect not press(game, "\r{loose_intention}{season}{escape}", "1 level won").contains("★")
    _ = press(game, "\rr{shorter_winner}{season}{escape}", "★ 4")
    _ = press(
      game,
      "\rr crates also luxury food{season}r{loose_intention}{season}",
      "best\n {shorter_winner}",
    )

    again = relaunch(game, "★ 4")
    _ = press(again, "\r", "4 words at best\n {shorter_winner}")
    expect quit(again) == 0 and saved.decode(save_contents())?.desks.size == 14
  })
}

test "a damaged save is left alone, and --no-save plays without it" {
  in_scene(() => {
    game = launch()
    _ = press(game, "\rfood silk{season}", "Watertight")
    expect quit(game) == 0
    damaged = copy save_contents()[..each(0, save_contents().size / 2)]
    write_file(save_path, damaged)
    expect_refusal("the save at {save_path} is damaged")

    unsaved = launch("0 levels won", "--no-save")
    _ = press(unsaved, "\rfood silk{season}", "Watertight")
    expect quit(unsaved) == 0 and save_contents() == damaged
  })
}

test "a save with a win that isn't one is damaged, though its checksum is right" {
  var career = App(campaign.levels(), 1).saved()
  career.desks[0].record = saved.SavedRecord { seasons: 1, hints: 0, shortest: "food" }
  in_scene(() => {
    write_file(save_path, saved.encode(career))
    expect_refusal("the save at {save_path} is damaged")
    expect save_contents() == saved.encode(career)
  })
}

test "a save that can't be read is left alone" {
  in_scene(() => {
    expect quit(launch()) == 0
    contents = save_contents()
    main_host().edit_disk(disk => { disk.denied = [save_path] })
    expect_refusal("the save is unreadable: \"{save_path}\"")
    main_host().edit_disk(disk => { disk.denied = [] })
    expect save_contents() == contents
  })
}

test "a second copy is refused, unless it doesn't save or the first was killed" {
  in_scene(() => {
    first = launch()
    contents = save_contents()
    expect_refusal("another running copy")
    expect quit(launch("0 levels won", "--no-save")) == 0 and save_contents() == contents
    _ = press(first, "\rfood silk{season}", "Watertight")
    expect quit(first) == 0

    launch("1 level won").signal(:kill)
    _ = launch("1 level won")
  })
}

test "of copies that start together, just one plays" {
  in_scene(() => {
    games = List.filled_by(3, _ => start_command("", has_terminal: true))
    expect games.count(game => game.wait_for_exit(2s) == 1) == 2
    expect games.count(game => screen(game).contains("0 levels won")) == 1
  })
}

test "it doesn't start with nowhere to save" {
  variables: List<Str> =
    each(["XDG_STATE_HOME=/plain"], ["HOME="], ["XDG_STATE_HOME=state", "HOME=home"])
  in_scene(variables, () => {
    write_file("/plain", "a file")
    expect_refusal("there's nowhere to save")
    expect quit(launch("0 levels won", "--no-save")) == 0
  })
}

test "a season is saved by the time that the sea shows" {
  in_scene(() => {
    game = launch()
    losses = loss_rows(press(game, "\rfood", "All 8 right"))
    _ = press(game, "\r", "Season 1 at sea")

    again = relaunch(game, "in season 2")
    desk = press(again, "\r", "8 of 11 right")
    expect desk.contains("Pay for food.") and desk.count("✗ silk") == 3
    expect loss_rows(desk).filter(row => row.starts_with("✓")) == losses
    _ = press(again, " silk{season}", "Won in 2 seasons, unaided")
  })
}

test "a kill loses nothing but typing that she hasn't left" {
  (keys, back, expected) = each(
    ("{down}\r", "", "THE FIRM SHALL PAY FOR"),
    ("\rfoo!", "", "Hint"),
    ("\rfood sil\t?", "\r", "How to play"),
    ("\rfood and\u{A0}so, on{escape}", "\r", "q quit"),
    ("\rfood silk{season}", "", "Watertight"),
    ("\rfood silk{season}r", "", "Season 1"),
    ("\rfood silk{season}\r", "", "Draper"),
  )

  in_scene(() => {
    game = launch()
    _ = press(game, keys, expected)
    contents = save_contents()
    before = press(game, back, "")
    _ = press(game, "tea", "")
    expect save_contents() == contents
    expect press(relaunch(game, "q quit"), "\r", "") == before
  })
}

test "a commission that's won at sea adds one other, which is the same in each run" {
  in_scene(() => {
    game = launch()
    hinted = press(game, "{down.repeat(12)}\r{"!".repeat(9)}", "Hint")
    _ = press(game, "{hinted.lines()[1].trim_prefix(" Hint: ")}\r", "at sea")
    game.signal(:term)
    expect game.wait_for_exit(2s) is not none

    second = launch("1 level won")
    expect press(second, down, "Commission No. 2").count("Commission") == 2
    desk = press(second, "\r", "Season 1")
    third = relaunch(second, "1 level won")
    expect press(third, "\r", "Season 1") == desk
    hint = press(third, "!!", "Hint")
    expect press(relaunch(third, "1 level won"), "\r", "Hint") == hint
  })
}

test "nothing of a hint, a season or a win shows until it's saved" {
  (wording, key, expected) =
    each(("", "!", "Hint"), ("food", "\r", "at sea"), ("food silk", "\r", "at sea"))
  in_scene(() => {
    game = launch()
    before = press(game, "\r{wording}", "Season 1")
    set_disk_fault(:slow(500ms))
    expect press(game, key, "") == before
    _ = press(game, "", expected)
  })
}

test "a signal doesn't cut a save short" {
  in_scene(() => {
    game = launch()
    _ = press(game, "\r", "Season 1")
    set_disk_fault(:slow(500ms))
    _ = press(game, each("tea!", "tea{control_c}"), "")
    game.signal(:hup)
    expect game.wait_for_exit(5s) is not none and not game.stderr().contains("Not saved")
    set_disk_fault(:ok)
    _ = press(launch(), "\r", "Pay for tea.")
  })
}

test "if the disk is still full when she stops, it says so, and the last save stands" {
  (keys, exit_code) = each(("q", 1), (control_c, 130))
  in_scene(() => {
    game = launch()
    before = press(game, "\r", "Season 1")
    set_disk_fault(:full)
    expect press(game, "!", "Hint: cargo? cargo?").contains("Not saved")
    _ = press(game, escape, "Not saved")
    game.type_text(keys)
    expect game.wait_for_exit(2s) == exit_code
      and game.terminal_output().contains("small-print: Not saved")

    expect quit(launch("Not saved")) == 1
    set_disk_fault(:ok)
    expect press(launch(), "\r", "Season 1") == before
  })
}

test "once there's room again, the next save or a stop keeps everything" {
  in_scene(() => {
    game = launch()
    _ = press(game, "\r", "Season 1")
    set_disk_fault(each(:full, :error))
    _ = press(game, "!", "Not saved")
    expect press(game, "!{escape}", "q quit").contains("Not saved")
    set_disk_fault(:ok)
    if each(true, false) {
      expect not press(game, "\r!", "Hint: food silk").contains("Not saved")
    }

    expect quit(game) == 0
    _ = press(launch(), "\r", "Hint: food ")
  })
}

test "a hint that wasn't saved is saved with the next" {
  in_scene(() => {
    game = launch()
    _ = press(game, "\r", "Season 1")
    set_disk_fault(:full)
    _ = press(game, "!", "Not saved")
    set_disk_fault(:ok)
    expect not press(game, "!", "Hint: food cargo?").contains("Not saved")
    _ = press(relaunch(game, "q quit"), "\r", "Hint: food cargo?")
  })
}

test "a new career doesn't start on a full disk" {
  in_scene(() => {
    set_disk_fault(:full)
    expect_refusal("there's nowhere to save")
  })
}

test "a career doesn't start if its folder can't be written" {
  in_scene(() => {
    expect quit(launch()) == 0
    contents = save_contents()
    meddle(() => file_details.chmod("/state/small-print", 0o500))
    expect_refusal("there's nowhere to save")
    expect save_contents() == contents
  })
}

test "a copy whose folder is taken away doesn't write over the new career" {
  is_moved = each(true, false)
  in_scene(() => {
    first = launch()
    folder: Path = "/state/small-print"
    meddle(() => if is_moved { io.rename(folder, "/state/old") } else { io.remove_tree(folder) })

    _ = launch()
    contents = save_contents()
    _ = press(first, "\rfood silk{season}", "Not saved")
    expect quit(first) == 1 and save_contents() == contents
    expect first.terminal_output().contains(changed_line)
  })
}

test "a backup or junk that's put in the save's place during play is left alone" {
  is_junk = each(false, true)
  in_scene(() => {
    winner = launch()
    _ = press(winner, "\rfood silk{season}", "Watertight")
    expect quit(winner) == 0
    backup = if is_junk { copy "junk".bytes } else { save_contents() }
    meddle(() => io.remove_tree("/state/small-print"))

    game = launch()
    _ = press(game, "\r", "Season 1")
    swap_save(backup)
    expect press(game, "!", "Hint: cargo? cargo?").contains("Not saved")
    expect quit(game) == 1 and game.terminal_output().contains(changed_line)
    expect save_contents() == backup
    if is_junk { expect_refusal("is damaged") } else { _ = launch("1 level won") }
  })
}

test "a link, a folder or a file that can't be read is left in the save's place too" {
  intruder = each("link", "folder", "unreadable")
  in_scene(() => {
    game = launch()
    _ = press(game, "\r", "Season 1")
    write_file("/state/backup", "junk")
    path: Path = "/state/small-print/career"
    meddle(() => {
      io.remove(path)
      match intruder {
        "link" => file_details.make_symlink("../backup", path)
        "folder" => io.make_folders(path)
        else => {
          io.rename("/state/backup", path)
          file_details.chmod(path, 0o200)
        }
      }
    })

    _ = press(game, "!", "Not saved")
    expect quit(game) == 1
    expect game.terminal_output().contains(changed_line) == (intruder != "unreadable")
    expect_refusal("the save is unreadable")
  })
}

test "saving goes on once the junk is removed, or the game's own last save is put back" {
  in_scene(() => {
    game = launch()
    _ = press(game, "\r", "Season 1")
    own = save_contents()
    write_file(save_path, "junk")
    _ = press(game, "!", "Not saved")
    if each(true, false) { remove_file(save_path) } else { swap_save(own) }
    expect not press(game, "!", "Hint: food cargo?").contains("Not saved")
    _ = press(relaunch(game, "q quit"), "\r", "Hint: food cargo?")
  })
}

test "replacing the save with the very same bytes is no change" {
  in_scene(() => {
    game = launch()
    _ = press(game, "\r", "Season 1")
    swap_save(save_contents())
    expect not press(game, "!", "Hint").contains("Not saved")
    expect quit(game) == 0
  })
}

// What another program may do to the save.
type Meddling =
  | nothing
  | remove
  | write(List<u8>)
  | put_back(saves_ago: u8)
  | flip_a_bit(at: u16)
  | add_a_byte(u8)

// `saves` is all that the game has written, newest first.
fn Meddling.apply(self, saves: [List<u8>]) {
  var contents = copy saves[0]
  match self {
    :nothing => return
    :remove => return meddle(() => io.remove("/state/small-print/career"))
    :write(other) => contents = other
    :put_back(saves_ago) => contents = saves[saves_ago % saves.size]
    :flip_a_bit(at) => contents[at % contents.size] ^= 1
    :add_a_byte(byte) => contents.push(byte)
  }

  write_file(save_path, contents)
}

// Each turn may also have the disk fail one change, after letting this many through.
type Turns = List<(Meddling, Changes?)> where it.size <= 8
type Changes = Int where 0 <= it <= 6

test "whatever is done to the save, it's written just when it's missing or is the game's last" (
  turns: Turns,
) {
  set_time_limit(120s)
  in_scene(() => {
    game = launch()
    _ = press(game, "\r", "Season 1")
    var saves: List<List<u8>> = [save_contents()], last_read_or_written = copy saves
    for (meddling, fault) in turns {
      meddling.apply(saves)
      before = read_file_bytes(save_path)
      main_host().edit_disk(disk => {
        if fault is some(count) { disk.failing_changes = [count] }
      })

      is_saved = type_and_save(game)
      main_host().edit_disk(disk => { disk.failing_changes = [] })
      after = read_file_bytes(save_path)

      if before is some(found) and not last_read_or_written.has(found) {
        expect after == before and not is_saved
        continue
      }

      expect is_saved or fault is not none
      expect after != before or not is_saved
      if before is some(found) { last_read_or_written = [found] }
      if is_saved { last_read_or_written.clear() }
      if after is some(written) and after != before {
        saves.insert(0, written)
        last_read_or_written.push(written)
      }
    }
  })
}

test "wherever two saves fail, the game doesn't take its own writing for a change" {
  set_time_limit(120s)
  (first, second) = (each(0..30), each(0, 8, 20))
  in_scene(() => {
    game = launch()
    _ = press(game, "\r", "Season 1")
    for count in [first, second] {
      main_host().edit_disk(disk => { disk.failing_calls = [count] })
      _ = type_and_save(game)
    }

    main_host().edit_disk(disk => { disk.failing_calls = [] })
    expect type_and_save(game)
    _ = press(relaunch(game, "q quit"), "\r", "xxx")
  })
}

test "whatever fails, a hint that showed without a warning is there in the next run" {
  set_time_limit(120s)
  in_scene(() => {
    game = launch()
    _ = press(game, "\r", "Season 1")
    simulate(() => {
      game.type_text("!")
      wait(1s)
    })

    last_seen = screen(game)
    power_loss()
    desk = press(launch(), "\r", "Season 1")
    if last_seen.contains("Hint") and not last_seen.contains("Not saved") {
      expect desk.contains("Hint")
    }
  })
}
