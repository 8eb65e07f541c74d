// The opening screen, which lists the levels.
import extra/term_ui as ui
import ./app { App }
import ./desk { Desk }
import ./ink { aside, good, plain }
import ./prose

const welcome = "You are the new underwriter at Small & Sons, marine insurers. The partners know "
  + "just which losses they mean to pay, but can't put it into words. That is your job, and the "
  + "printer charges by the word."

pub fn show(edit app: App) {
  ui.column(gap: 1, padding: (1, 0), () => {
    ui.label("")
    ui.text(welcome)
    selected =
      ui.list("levels", app.desks.size, app.current, at => { level_row(at + 1, app.desks[at]) })

    app.select_level(selected)
    ui.label(app.desk().game.brief(), style: aside)
    ink.key_line([("↑↓", "choose"), ("Enter", "open"), ("q", "quit")])
  })

  if ui.is_pressed(:enter) { app.open_level() }
  if ui.is_pressed(:char('q')) { ui.quit() }
}

fn level_row(number: Int, desk: Desk) {
  game = desk.game
  progress = if desk.record is some(record) {
    length = record.shortest.word_count()
    star = if length < game.allowance() { "  ★ {length}" } else { "" }
    "✓ won in {prose.effort(record.seasons, record.hints)}{star}"
  } else if game.seasons > 0 {
    "in season {game.seasons + 1}"
  } else {
    ""
  }

  ui.row(gap: 2, style: if desk.has_been_won() { good } else { plain }, () => {
    ui.label("{number}", align: :right, width: :fixed(3))
    ui.label(game.title(), width: :fixed(20))
    ui.label("{game.allowance()} words", align: :right, width: :fixed(8))
    ui.label(progress, width: :fill)
  })
}
