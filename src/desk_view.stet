// The main screen: the policy above, the losses and the word list below, and one loss in full.
import extra/term_ui as ui
import extra/tui { Run, Style, StyledRange }
import ./app { App }
import ./chart
import ./desk { Desk, Notice, max_wording_chars }
import ./game { Case, Game, Objection }
import ./glossary
import ./ink { Grade, aside, bad, faint, good, plain, run, strong }
import ./policy { Policy }
import ./prose

// The wording and its reading share these rows. They never take fewer than three, so that the
// losses seldom move while she types.
const min_policy_rows = 3
const max_policy_rows = 4

// The list and the chart are each this tall. With a row less, they leave out a line of decoration.
const full_height_of_losses = 17

pub fn show(edit app: App) {
  claim app.carries_on(old app) and app.keeps_games_of(old app)
  claim app.notes_changes_since(old app)

  ui.intercept_keys(event => not is_command(event) and app.edit_wording(event))
  if ui.is_pressed(:char('!')) { app.take_hint() }
  if ui.is_pressed(:char('=')) { app.toggle_chart() }
  if ui.is_pressed(:tab) { app.complete_word() }

  desk = app.desk()
  var selected = desk.selected
  ui.column(padding: (1, 0), () => {
    if desk.game.hints > 0 {
      hint_line(desk.game)
    } else {
      ui.label(desk.game.brief(), style: aside)
    }

    wording(desk)
    ui.with_size((_, rows) => {
      has_room = rows >= full_height_of_losses
      if desk.shows_chart {
        losses_on_chart(desk, has_room)
      } else {
        losses_in_list(desk, has_room, edit selected)
      }
    })

    footer(desk)
  })

  app.select_case(selected)
}

// The editor would take these keys too, as text or to go through its history.
fn is_command(event: tui.Event) -> Bool { event is :key(:up | :down | :char('!' | '=' | '?'), _) }

fn hint_line(game: Game) {
  var runs: List<Run> = [run("Hint:", faint)]
  for glimpse in game.glimpses() {
    piece = match glimpse {
      :shown(word) => ink.word_run(word)
      :blank(kind) => run("{kind.name}?", Style { ..faint, color: ink.kind_color(kind) })
    }

    runs += [run(" "), piece]
  }

  ui.styled_text(runs)
}

fn wording(desk: Desk) {
  ink.rule([run("THE FIRM SHALL PAY FOR", strong)], allowance_meter(desk))
  is_at_end = desk.editor.after_cursor.is_empty()
  completion: List<Run> = if is_at_end and desk.completion() is some(rest) {
    [run(rest, faint)]
  } else {
    []
  }

  ui.with_size(height: :fit, (columns, _) => {
    (rows, cursor) =
      desk.editor.visible_rows(columns, max_policy_rows - 1, word_styles(desk), completion)
    ui.canvas(height: :fixed(rows.size), (edit frame) => {
      for y, row in rows { frame.put_row(0, y, row) }
      frame.cursor = cursor
    })

    reading_or_advice(desk, columns, rows.size)
  })
}

fn reading_or_advice(desk: Desk, columns: Size, wording_rows: Size) {
  reading = prose.reading(desk.policy)
  text = if reading.is_empty() { run(desk.game.advice()) } else { run(reading, faint) }
  policy_rows =
    (wording_rows + tui.wrap([text], columns).size).clamp(min_policy_rows, max_policy_rows)
  ui.column(height: :fixed(policy_rows - wording_rows), () => ui.styled_text([text]))
}

fn allowance_meter(desk: Desk) -> List<Run> {
  (used, allowance) = (desk.policy.word_count(), desk.game.allowance())
  boxes = "■".repeat(min(used, allowance)) + "□".repeat(max(allowance - used, 0))
  [run("{boxes} {used} of {allowance} words", if used > allowance { bad } else { plain })]
}

// Colors each word by its kind, and underlines those that decide the selected loss.
fn word_styles(desk: Desk) -> List<StyledRange> {
  policy = desk.policy
  deciding =
    Set.of(if desk.selected_case() is some(case) { policy.deciding_words(case.loss) } else { [] })
  unfinished = if desk.completion() is none { none } else { desk.word_at_cursor() }
  List.filled_by(policy.word_count(), position => {
    token = policy.tokens[position]
    style = match token.word {
      some(word) => Style { ..ink.word_style(word), underline: deciding.has(position) }
      none => if position == unfinished { plain } else { Style { ..bad, strike: true } }
    }

    StyledRange { start: token.start, end: token.end, style }
  })
}

fn losses_on_chart(desk: Desk, has_room: Bool) {
  if has_room { ink.rule([run("EVERY POSSIBLE LOSS", faint)]) }
  ui.column(height: :fill, () => chart.show(desk.policy, desk.game.cases))
  ink.rule(tally(desk, desk.sorted_cases()))
  chart.legend()
  ui.label("Losses on your desk: p the firm pays, r it refuses. A red capital is wrong.")
}

fn losses_in_list(desk: Desk, has_room: Bool, edit selected: Size) {
  ui.row(gap: 1, () => {
    ui.column(width: :fill, () => case_list(desk, edit selected))
    glossary.show()
  })

  case = desk.selected_case() else return
  if has_room { ui.label(prose.story(case.loss), style: aside) }
  ruling_line(case, desk.policy)
}

fn case_list(desk: Desk, edit selected: Size) {
  cases = desk.sorted_cases()
  ink.rule([run("  " + columns_text("CARGO", "CAUSE", "PACKED", "FIRM") + "YOUR POLICY", faint)])
  selected = ui.list("losses", cases.size, selected, takes_focus: false, at => {
    case_row(cases[at], desk.policy)
  })

  ink.rule(tally(desk, cases))
}

fn columns_text(cargo: Str, cause: Str, packing: Str, mark: Str) -> Text {
  cargo.pad_end(7) + cause.pad_end(8) + packing.pad_end(7) + mark.pad_end(7)
}

fn case_row(case: Case, policy: Policy) {
  loss = case.loss
  grade = Grade.of(case, policy)
  facts = columns_text(loss.cargo.name, loss.cause.name, loss.packing.name, case.mark.name)
  ui.row(style: grade.style, () => {
    ui.label("{grade.tick} {facts}", width: :fixed(2 + facts.size))
    ui.with_size(height: :fixed(1), (room, _) => ui.label(prose.short_ruling(policy, loss, room)))
  })
}

// Has a tick or a cross for every case, including those that are scrolled out of sight.
fn tally(desk: Desk, cases: [Case]) -> List<Run> {
  if desk.game.objection(desk.policy) is none {
    return [run("All {cases.size} right. Press Enter to sail.", Style { ..good, bold: true })]
  }

  grades = cases.map(case => Grade.of(case, desk.policy))
  right = grades.count(grade => grade is :right)
  [run("{right} of {cases.size} right ")] + grades.map(grade => run(grade.tick, grade.style))
}

fn ruling_line(case: Case, policy: Policy) {
  ui.with_size(height: :fixed(1), (room, _) => {
    ui.label(prose.ruling(policy, case.loss, room), style: Grade.of(case, policy).style)
  })
}

fn footer(desk: Desk) {
  if desk.notice is some(notice) { return ui.label(notice_text(notice, desk), style: bad) }

  for_losses: List<(Str, Str)> = if desk.shows_chart {
    [("=", "list")]
  } else {
    [("↑↓", "losses"), ("=", "chart")]
  }

  ink.key_line(
    [("Enter", "sail"), ("Tab", "finish")]
      + for_losses
      + [("!", "hint"), ("?", "rules"), ("Esc", "levels")]
  )
}

fn notice_text(notice: Notice, desk: Desk) -> Text {
  match notice {
    :held_back(objection) => objection_text(objection, desk)
    :refused_edit => "A wording holds at most {max_wording_chars} characters."
  }
}

fn objection_text(objection: Objection, desk: Desk) -> Text {
  policy = desk.policy
  match objection {
    :flawed(:unknown_word(at)) =>
      "“{prose.spelled_out(policy.typed_word(at))}” isn't in the word list."
    :flawed(:nothing_before(at)) =>
      "“{policy.typed_word(at)}” needs a phrase before it, such as “all”."
    :flawed(:nothing_after(at)) =>
      "“{policy.typed_word(at)}” needs a cargo, a cause or a packing after it."
    :too_long => {
      excess = policy.word_count() - desk.game.allowance()
      "The printer won't set it. Cut {excess.with_noun("word", "words")}."
    }
    :unmended => "The fleet can't sail until the policy gets every loss on your desk right."
  }
}
