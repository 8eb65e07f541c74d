// small-print
//
// Plays The Small Print on the terminal until the player quits.
import cli
import io
import screen_io { ScreenIo }
import terminal
import extra/term_ui as ui
import ./app { App }
import ./campaign
import ./game { Game }
import ./hidden { Hidden }
import ./level { Level }
import ./save_folder { SaveFolder }
import ./view

// These are the only ways from an intention to the screen. Each has claims about what it lets out.
claim never uses Level.intention except [
  Game.new,
  Game.sail,
  Game.take_hint,
  Game.glimpses,
  Game.revealed_intention,
  App.saved,
  App.restored,
]

claim never uses Level.first_impression except [Game.new, App.saved]
claim never uses Hidden.open except [Level.intention, Level.first_impression]

// Those for a save are used only on the way to the disk and back.
claim never uses App.saved except [SaveFolder.save]
claim never uses App.restored except [save_folder.open]

// The disk is reached only to open the career and to save it, and not at all with --no-save.
claim never uses files except [save_folder.open, SaveFolder.save]

claim before save_folder.open(_, _) {
  any cli.read<Options>(_, _, _, _, _) returned options { not options.no_save }
}

// Only a real save counts as one.
claim never uses App.note_save except [SaveFolder.save]

// A game of wording a cargo insurance policy in very few words.
data Options is cli.Cli {
  no_save: Bool,  // start afresh, and read and write no save
}

// How long the program has to finish after a signal such as SIGTERM.
const time_to_stop = 5s

// Takes over the terminal, runs the view until it ends, and then puts the terminal back.
fn run_on_screen(edit app: App, folder: SaveFolder?) -> u8 {
  (exit_code, received) = terminal.full_screen(time_to_stop, screen => with ScreenIo = screen.io() {
    ending = ui.run(
      edit app,
      view.options,
      (edit draft, edit provider) => with ui.View = edit provider {
        show_and_save(edit draft, folder)
      },
    )

    // This is inside `full_screen` so that a hangup which follows the end of input can't stop it.
    is_saved = save_on_stopping(edit app, folder)
    match ending {
      :quit => if is_saved { u8(0) } else { 1 }
      :interrupted => 130  // as a shell reports Ctrl-C
    }
  })

  // If a signal stopped the program, it exits by that signal once main has returned.
  if received is some(signal) { Signals.exit_with_signal(signal) }
  exit_code
}

// A frame is painted only after this returns, so what's due is saved before she sees it.
fn show_and_save(edit app: App, folder: SaveFolder?) {
  claim if folder is not none {
    app.save_state is not :due
      and (app.has_progress_of(old app) or app.save_state is :failed or SaveFolder.save returned _)
  }

  // What's saved is the career that she's about to see.
  claim every SaveFolder.save(_, kept) returned _ { identical(app, kept) }

  view.show(edit app)
  if app.save_state is :due and folder is some(open) {
    open.save(edit app) catch _ {}  // The app has noted the failure, and play goes on.
  }
}

// Returns false, and says so, if there's something to save and that fails.
fn save_on_stopping(edit app: App, folder: SaveFolder?) -> Bool {
  claim if folder is not none and (old app).save_state is not :saved {
    result == SaveFolder.save returned _
  }

  open = folder else return true
  if app.save_state is :saved { return true }
  open.save(edit app) catch trouble {
    Log.line("small-print: Not saved, so your latest play is lost: {trouble}")
    return false
  }

  true
}

fn play(take app: App, folder: SaveFolder?) -> u8 {
  run_on_screen(edit app, folder) catch e {
    io.report(1, "small-print: can't use the terminal: {e}")
  }
}

pub fn main() -> u8 {
  options = cli.read<Options>("small-print") catch e { return cli.report(e) }
  fresh = App(campaign.levels(), Random.below(Int.max_value()))
  if options.no_save { return play(fresh, none) }

  (folder, app) = save_folder.open(fresh, Random.below(Int.max_value())) catch trouble {
    return io.report(1, "small-print: {trouble}. To play without saving, use --no-save.")
  }

  play(app, take folder)
}
