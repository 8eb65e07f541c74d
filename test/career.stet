// Plays the built program, PROGRAM, through several runs, with real terminals, signals and locks.
//
// Keep this to what a simulated machine can't show. The rest is in src/save_folder.tests.
import io
import tasks
import ./driver { full_path, start }
import ../src/keystrokes { control_c, down }

fn keeps_a_desk() {
  state = full_path("state")
  var first = start(state)
  first.press("", "0 levels won")
  first.press("\rfood\r", "at sea")
  first.kill()

  var second = start(state)
  second.press("", "in season 2")
  second.press("\r", "8 of 11 right")

  var rival = start(state), stranger = start(full_path("other"))
  rival.press("", "another running copy")
  stranger.press("", "0 levels won")

  second.press(" silk", "All 11 right")
  second.close_terminal()

  var third = start(state)
  third.press("", "in season 2")
  third.press("\r\r\r\r", "Won in 2 seasons, unaided")
}

fn opens_the_same_career_from_any_folder(state_home: Setting) {
  io.make_folders("home")
  io.make_folders("first")
  io.make_folders("second")
  var first = start(state_home, "first")
  first.press("", "0 levels won")
  first.press("\rfood silk\r", "at sea")
  first.kill()

  var second = start(state_home, "second")
  second.press("", "1 level won")
  second.kill()
  if not io.exists("home/.local/state/small-print/career") { panic("the save isn't under HOME") }
  if io.list_names("first") + io.list_names("second") != [] { panic("it made something here") }
  io.remove_tree("home")
}

// As in a terminal that doesn't mark pastes.
fn gets_through_50_kb_of_keys() {
  var run = start(full_path("keys"))
  run.press("", "0 levels won")
  run.press("\r", "Season 1")
  started = Clock.monotonic()
  _ = run.send_and_wait_for_end("the quick brown fox ".repeat(2500) + control_c, 20s)
  took = Clock.monotonic() - started
  if took > 20s { panic("50 KB of keys took {took}") }
  Console.print("50 KB of keys took {took}")

  var again = start(full_path("keys"))
  again.press("", "0 levels won")
  again.press("\r", " 40 of 2 words")
}

// By default, term_ui would pass on all after the first 16 MiB as a paste of its own.
fn refuses_a_huge_paste_whole() {
  var run = start(full_path("paste"))
  run.press("", "0 levels won")
  run.press("\rfood", "Pay for food.")
  run.press("\x1b[200~{"x".repeat((16 << 20) + 1)}", "")
  _ = tasks.sleep(1s)
  run.press(" tea tea\x1b[201~!", "Hint: cargo?")
  run.press("", " 1 of 2 words")
  run.press("", "A wording holds at most 200 characters.")
}

fn opens_quickly_after_200_commissions() {
  var run = start(full_path("long"))
  run.press("", "0 levels won")
  run.press("{down.repeat(12)}\r", "Commission No. 1 ")
  for number in 1..=200 {
    // The chart shows only once all of the hints have.
    run.press("{"!".repeat(7)}=", "A red capital is wrong.")
    wording = run.text().lines()[1].trim_prefix(" Hint: ").trim() + "\r\r\r\r"
    run.press(wording, "Commission No. {number + 1} ")
    run.press("", "CARGOES")
  }

  run.kill()
  started = Clock.monotonic()
  var again = start(full_path("long"))
  again.press("", "200 levels won")
  took = Clock.monotonic() - started
  if took > 1s { panic("it took {took} to open") }
  Console.print("it took {took} to open")
}

fn main() {
  keeps_a_desk()
  opens_the_same_career_from_any_folder("state")
  opens_the_same_career_from_any_folder("./state")
  opens_the_same_career_from_any_folder("~/.local/state")
  gets_through_50_kb_of_keys()
  refuses_a_huge_paste_whole()
  opens_quickly_after_200_commissions()
}
