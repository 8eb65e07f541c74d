// Starts the built program, PROGRAM, on a terminal of its own, for the scripts to type into.
import exec
import io
import net
import settings
import system
import tasks
import extra/tui

// `screen` is a terminal emulator, on which the program's output is played.
pub type Run { child: exec.Child, screen: tui.Pane }

pub fn full_path(name: Str) -> Setting { system.any_setting("{io.real_path(".")}/{name}") }

pub fn start(state_home: Setting, folder: Path = ".") -> Run {
  program = settings.program("PROGRAM") else panic("PROGRAM isn't set")
  options = exec.Start {
    input: :terminal,
    output: :terminal,
    error: :terminal,
    rows: 24,
    columns: 80,
    folder,
    settings: [
      exec.EnvVar { name: "XDG_STATE_HOME", value: state_home },
      exec.EnvVar { name: "HOME", value: full_path("home") },
    ],
    input_permit: exec.any_input(),
  }

  :started(child) = exec.start(program, options) else panic("it didn't start")
  Run { child, screen: tui.Pane.new(80, 24, 0) }
}

pub fn Run.text(self) -> Text { @screen.frame(0).text() }

// Types the keys, and waits for a whole frame that shows `text`. A frame can arrive in pieces, and
// until its last, the lower rows are still those of the frame before.
pub fn Run.press(edit self, keys: Str, text: Str) {
  terminal = Exec.stream(@child, :input) else panic("it has no terminal")
  terminal.add(keys.bytes)
  while @screen.is_updating() or not @text().contains(text) {
    output = tasks.limit_waits(10s, () => terminal.next()) catch _ { none }
    _ = @screen.push(output else panic("it didn't show {text}, but {@text()}"))
  }
}

// Types the keys, and waits for the program to end. Returns true if it exited with 0, and fails if
// it goes quiet for `limit` before that.
pub fn Run.send_and_wait_for_end(take self, keys: Str, limit: Duration) -> Bool {
  terminal = Exec.stream(@child, :input) else panic("it has no terminal")

  // Its output is read meanwhile, since it would stop once the terminal's buffer was full.
  _ = tasks.all(
    () => terminal.add(keys.bytes),
    () => {
      while tasks.limit_waits(limit, () => terminal.next()) is not none {}
    },
  )
  exec.wait_for_end(take @child) is :exited(0)
}

pub fn Run.kill(take self) { _ = exec.stop(take @child, :kill, 5s) }

pub fn Run.close_terminal(take self) {
  terminal = Exec.stream(@child, :input) else panic("it has no terminal")
  Net.close(terminal)
  _ = exec.wait_for_end(take @child)
}
