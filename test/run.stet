// Types into the built program, PROGRAM, on a terminal of its own, and checks what it draws.
//
// Keep this to starting, a key or two and quitting. Test whole screens with src/player.tests.
import ./driver { full_path, start }
import ../src/keystrokes { escape }

fn main() {
  var run = start(full_path("state"))
  run.press("", "The Senior Partner")
  run.press("\rfood silk\r", "The fleet is home")
  run.press("\r", "The firm's own wording")
  run.press(escape, "won in 1 season")
  if not run.send_and_wait_for_end("q", 10s) { panic("it didn't end cleanly") }
}
