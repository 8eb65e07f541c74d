// Shows the current screen, and handles the keys that lead from one to another.
import extra/term_ui as ui
import extra/tui { Style }
import ./app { App }
import ./desk_view
import ./game { Game }
import ./ink
import ./menu_view
import ./prose
import ./rules_view
import ./victory_view
import ./voyage_view

pub const voyage_step_time = 70ms

// No paste could be this long, so it means no limit. A paste is therefore held in memory whole, and
// one of 100 MB takes about 600 MB.
const unlimited_bytes = 1 << 56

pub const options = ui.Options {
  // The list of losses never has the focus, since typing always goes to the wording.
  theme: ui.Theme { inactive_selection: Style { reverse: true } },
  // A paste has to arrive in one piece, or the end of one that's refused might fit.
  max_paste_bytes: unlimited_bytes,
}

// Every screen is laid out for this size. A smaller one still works, but loses some of the text.
const min_columns = 80
const min_rows = 24

pub fn show(edit app: App) {
  // No screen or key replaces a level, or spoils a record. Only `r` clears a desk, after its win.
  claim app.carries_on(old app)
  claim before App.replay(_) { ui.is_pressed(key: :char('r')) returned true }

  // Whatever a screen changes is marked to be saved.
  claim app.notes_changes_since(old app)

  // Nor can a screen sound out the firm on the quiet, even with a copy of the game.
  claim before Game.take_hint(_, _) { ui.is_pressed(key: :char('!')) returned true }
  claim before Game.sail(_, _) { ui.is_pressed(key: :enter) returned true }
  claim never uses Game.take_hint except [show_screen]
  claim never uses Game.sail except [show_screen]
  claim never uses Game.new except [App.sail, App.replay]

  ui.with_size((columns, rows) => {
    title_bar(app)
    show_screen(edit app)
    if columns < min_columns or rows < min_rows {
      ui.label("Enlarge the window to {min_columns} by {min_rows}.", style: ink.bad)
    }
  })
}

fn title_bar(app: App) {
  game = app.desk().game
  (left, right): (Str, Text) = match app.screen {
    :menu => ("", "{app.desks.count(desk => desk.has_been_won()).with_noun("level", "levels")} won")
    :desk => (game.title(), "Season {game.seasons + 1}")
    :rules => ("How to play", "")
    :at_sea(_) => (game.title(), "Season {game.seasons} at sea")
    :victory => (game.title(), "Won in {prose.effort(game.seasons, game.hints)}")
  }

  ink.title_bar(left, right, is_unsaved: app.save_state is :failed)
}

fn show_screen(edit app: App) {
  claim app.notes_changes_since(old app)

  // A key buys one hint or one season, so there's none to spare for a trial run on a copy.
  claim Game.take_hint.calls.size <= 1
  claim Game.sail.calls.size <= 1

  // And what it buys is counted on her desk.
  claim every Game.take_hint(game, _) returned _ {
    app.desk().game.hints == game.hints and app.desk().game.filled == game.filled
  }

  claim every Game.sail(game, _) returned _ { app.desk().game.seasons == game.seasons }

  match app.screen {
    :menu => menu_view.show(edit app)
    :desk => {
      desk_view.show(edit app)
      if ui.is_pressed(:enter) { app.sail() }
      if ui.is_pressed(:char('?')) { app.open_rules() }
      if ui.is_pressed(:escape) { app.open_menu() }
    }
    :rules => {
      rules_view.show()
      if ui.is_pressed(:enter) or ui.is_pressed(:escape) or ui.is_pressed(:char('?')) {
        app.open_level()
      }
    }
    :at_sea(voyage) => {
      voyage_view.show(voyage, app.desk())
      if not voyage.is_over() and ui.every("voyage", voyage_step_time) { app.advance_voyage() }
      if ui.is_pressed(:enter) or ui.is_pressed(:escape) { app.hurry_voyage() }
    }
    :victory => {
      victory_view.show(app.desk())
      if ui.is_pressed(:enter) { app.move_on() }
      if ui.is_pressed(:char('r')) { app.replay() }
      if ui.is_pressed(:escape) { app.open_menu() }
    }
  }
}
