// What the screen shows, and what each key does.
import extra/term_ui as ui
import extra/tui { Style }
import ./desk { Desk }
import ./desk_view

// The list of losses never has the focus, since typing always goes to the wording.
pub const options = ui.Options { theme: ui.Theme { inactive_selection: Style { reverse: true } } }

pub fn show(edit desk: Desk) {
  desk_view.show(edit desk)
  if ui.is_pressed(:enter) { _ = desk.sail() }
  if ui.is_pressed(:escape) { ui.quit() }
}
