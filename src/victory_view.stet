// The screen for a level that has been won.
import extra/term_ui as ui
import extra/tui { Run, Style }
import ./chart
import ./desk { Desk }
import ./ink { faint, good, run, word_run }
import ./policy { Policy }
import ./prose
import ./record { Record }

pub fn show(desk: Desk) {
  intention = desk.game.revealed_intention() else panic("only a level that's won has this screen")
  record = desk.record else panic("a level that's won has a record")
  ui.column(padding: (1, 0), () => {
    ui.text(
      "Watertight. Your policy settles every possible loss just as the firm would.",
      style: Style { ..good, bold: true },
    )
    wording("Your wording", desk.policy)
    wording("The firm's own wording", intention)
    wording(record_heading(record), record.shortest)
    ui.label("")
    ui.column(height: :fill, () => chart.show(desk.policy, []))
    chart.legend()
    ink.key_line([("Enter", "next level"), ("r", "play again"), ("Esc", "levels")])
  })
}

fn record_heading(record: Record) -> Text {
  length = record.shortest.word_count().with_noun("word", "words")
  "Your record: {prose.effort(record.seasons, record.hints)}, the first time, and {length} at best"
}

fn wording(title: Str, policy: Policy) {
  ui.label(title, style: faint)
  ui.styled_text(policy.known_words().flat_map(word => [word_run(word), run(" ")]))
}
