// What the screen shows, and what each key does.
import extra/term_ui as ui
import ./glossary

pub fn show() {
  glossary.show()
  if ui.is_pressed(:char('q')) { ui.quit() }
}
