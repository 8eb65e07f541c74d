// The screen for a season at sea, with a log of its losses.
import extra/term_ui as ui
import extra/tui { Style }
import ./desk { Desk }
import ./game { Case }
import ./ink { Grade, aside }
import ./policy { Policy }
import ./prose
import ./seascape
import ./voyage { Voyage }

pub fn show(voyage: Voyage, desk: Desk) {
  ui.column(padding: (1, 0), () => {
    ui.canvas(height: :fixed(seascape.height), (edit frame) => seascape.draw(edit frame, voyage))
    ui.column(height: :fill, gap: 1, padding: (0, 1), () => {
      for case in voyage.incidents_so_far() { log_entry(case, desk.policy) }
    })

    if voyage.is_over() {
      ui.label(summary(voyage, desk), style: Style { bold: true })
      ink.key_line([
        ("Enter", if desk.game.is_won { "see the partners" } else { "mend the policy" }),
      ])
    } else {
      ink.key_line([("Enter", "skip ahead")])
    }
  })
}

fn log_entry(case: Case, policy: Policy) {
  grade = Grade.of(case, policy)
  ui.column(() => {
    ui.label(prose.story(case.loss), style: aside)
    ui.with_size(height: :fixed(1), (columns, _) => {
      ui.label("  {prose.ruling(policy, case.loss, max(columns - 2, 0))}")
    })

    remark = prose.remark(policy.decide(case.loss), case.mark)
    ui.label("  {grade.tick} {remark}", style: grade.style)
  })
}

fn summary(voyage: Voyage, desk: Desk) -> Text {
  if desk.game.is_won {
    return "The fleet is home, and nobody has found a thing to argue about."
  }

  "The fleet is home, with {voyage.incidents.size.with_noun("claim", "claims")} for your desk."
}
