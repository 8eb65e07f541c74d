// A chart of every possible loss, with a row for each cargo and a block of packings for each cause.
import extra/term_ui as ui
import extra/tui { Frame, Style }
import ./game { Case }
import ./ink { Grade, faint, kind_color, plain, run, term_run }
import ./loss { Cargo, Cause, Loss, Packing, all_losses }
import ./policy { Policy, Verdict }

const header_rows = 2
const label_width = 8
const block_width = 9

// Cargoes come in families of this size, which a blank row keeps apart.
const family_size = 3
const height = 13

table symbol(verdict: Verdict) -> Str {
  :pay    => "■"
  :refuse => "·"
}

// Shows what the policy pays, and on top of that the firm's mark for each of the cases.
pub fn show(policy: Policy, cases: [Case]) {
  ui.canvas(height: :fixed(height), (edit frame) => {
    draw_labels(edit frame)
    for loss in all_losses() {
      verdict = policy.decide(loss)
      draw_cell(edit frame, loss, symbol(verdict), if verdict is :pay { plain } else { faint })
    }

    for case in cases {
      grade = Grade.of(case, policy)
      style = Style { ..grade.style, reverse: true }
      draw_cell(edit frame, case.loss, mark_letter(case.mark, grade), style)
    }
  })
}

// A capital marks a case that the policy gets wrong, for a terminal with no colors.
fn mark_letter(mark: Verdict, grade: Grade) -> Text {
  letter = mark.name[..1]
  if grade is :right { letter } else { letter.upper_ascii() }
}

fn column(cause: Cause, packing: Packing) -> Int {
  label_width + Int(cause) * block_width + Int(packing)
}

fn row(cargo: Cargo) -> Int { header_rows + Int(cargo) + Int(cargo) / family_size }

fn draw_cell(edit frame: Frame, loss: Loss, text: Str, style: Style) {
  frame.put(column(loss.cause, loss.packing), row(loss.cargo), text, style)
}

fn draw_labels(edit frame: Frame) {
  for cargo in Cargo.all { frame.put_row(0, row(cargo), [term_run(:cargo(cargo))]) }
  for cause in Cause.all {
    frame.put_row(column(cause, Packing.all[0]), 0, [term_run(:cause(cause))])
    for packing in Packing.all {
      frame.put(column(cause, packing), 1, packing.name[..1], Style { color: kind_color(:packing) })
    }
  }
}

pub fn legend() {
  packings = Packing.all.map(packing => "{packing.name[..1]} {packing.name}").join("  ")
  ui.styled_text(
    [
      run("{symbol(:pay)} you pay  {symbol(:refuse)} you refuse   "),
      run(packings, Style { color: kind_color(:packing) }),
    ],
    wraps: false,
  )
}
