// small-print
//
// Plays The Small Print on the terminal until the player quits.
import cli
import io
import screen_io { ScreenIo }
import terminal
import extra/term_ui as ui
import ./app { App }
import ./campaign
import ./game { Game }
import ./hidden { Hidden }
import ./level { Level }
import ./view

// These are the only ways from an intention to the screen. Each has claims about what it lets out.
claim never uses Level.intention except [
  Game.new,
  Game.sail,
  Game.take_hint,
  Game.glimpses,
  Game.revealed_intention,
]

claim never uses Level.first_impression except [Game.new]
claim never uses Hidden.open except [Level.intention, Level.first_impression]

// A game of wording a cargo insurance policy in very few words.
data Options is cli.Cli {}

// How long the program has to finish after a signal such as SIGTERM.
const time_to_stop = 5s

// Takes over the terminal, runs the view until it ends, and then puts the terminal back.
fn run_on_screen(edit app: App) -> ui.Ending {
  (ending, received) = terminal.full_screen(time_to_stop, screen => with ScreenIo = screen.io() {
    ui.run(edit app, view.options, (edit draft, edit provider) => with ui.View = edit provider {
      view.show(edit draft)
    })
  })

  // If a signal stopped the program, it exits by that signal once main has returned.
  if received is some(signal) { Signals.exit_with_signal(signal) }
  ending
}

fn main() -> u8 {
  _ = cli.read<Options>("small-print") catch e { return cli.report(e) }
  var app = App(campaign.levels(), Random.below(Int.max_value()))
  ending = run_on_screen(edit app) catch e {
    return io.report(1, "small-print: can't use the terminal: {e}")
  }

  match ending {
    :quit => 0
    :interrupted => 130  // as a shell reports Ctrl-C
  }
}
