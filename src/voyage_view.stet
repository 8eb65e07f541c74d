// The screen for a season at sea, with a log of its losses.
import extra/term_ui as ui
import extra/tui { Style }
import ./desk { Desk }
import ./ink { aside, bad, good, plain }
import ./loss { Loss }
import ./prose
import ./seascape
import ./voyage { Voyage }

pub fn show(voyage: Voyage, desk: Desk) {
  ink.title_bar(desk.game.title(), "Season {desk.game.seasons} at sea")
  ui.column(padding: (1, 0), () => {
    ui.canvas(height: :fixed(seascape.height), (edit frame) => seascape.draw(edit frame, voyage))
    ui.column(height: :fill, gap: 1, padding: (0, 1), () => {
      for loss in voyage.incidents_so_far() { log_entry(loss, desk) }
    })

    if voyage.is_over() {
      ui.label(summary(voyage, desk), style: Style { bold: true })
      ink.key_line([
        ("Enter", if desk.game.is_won { "see the partners" } else { "mend the policy" }),
      ])
    } else {
      ink.key_line([("Enter", "skip ahead")])
    }
  })
}

fn log_entry(loss: Loss, desk: Desk) {
  ui.column(() => {
    ui.label(prose.story(loss), style: aside)
    ui.label("  {prose.ruling(desk.policy, loss)}")
    if desk.game.is_won { return ui.label("  ✓ The firm agrees.", style: good) }

    // Every claim of a season that isn't won is one that the firm would decide the other way.
    remark = match desk.policy.decide(loss) {
      :pay => "The firm would have refused. The partners wince, and pay up."
      :refuse => "The firm would have paid. A good customer goes elsewhere."
    }

    ui.label("  ✗ {remark}", style: bad)
  })
}

fn summary(voyage: Voyage, desk: Desk) -> Text {
  if desk.game.is_won {
    return "The fleet is home, and nobody has found a thing to argue about."
  }

  "The fleet is home, with {voyage.incidents.size.with_noun("claim", "claims")} for your desk."
}
