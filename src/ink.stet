// The colors and the small pieces that the screens share.
import extra/term_ui as ui
import extra/tui { Run, Style }
import ./game { Case }
import ./policy { Policy }
import ./words { Kind, Term, Word }

pub const plain = Style {}
pub const faint = Style { dim: true }
pub const strong = Style { bold: true }
pub const aside = Style { italic: true }
pub const good = Style { color: :green }
pub const bad = Style { color: :red, bold: true }

// How a case is shown, by whether the policy gets it right.
pub table Grade | tick: Str | style: Style {
  right         | "✓"       | good
  wrong         | "✗"       | bad
}

pub fn Grade.of(case: Case, policy: Policy) -> Grade {
  if case.is_settled_by(policy) { :right } else { :wrong }
}

pub table kind_color(kind: Kind) -> tui.Color {
  :cargo    => :yellow
  :cause    => :cyan
  :packing  => :magenta
  :anything => :usual
}

pub fn word_style(word: Word) -> Style {
  match word {
    :term(term) => Style { color: kind_color(term.kind()), bold: term is :group(_) | :everything }
    :joiner(_) => strong
  }
}

pub fn run(text: Str, style: Style = plain) -> Run { Run { text, style } }

pub fn word_run(word: Word) -> Run { run(word.spelling(), word_style(word)) }

pub fn term_run(term: Term) -> Run { word_run(:term(term)) }

// The gaps close up to make room for the warning, so that it hides nothing.
pub fn title_bar(left: Str, right: Str, is_unsaved: Bool) {
  ui.row(
    gap: if is_unsaved { 1 } else { 2 },
    padding: (1, 0),
    style: Style { reverse: true },
    () => {
      ui.label("THE SMALL PRINT", style: strong)
      ui.label(left, width: :fill)
      if is_unsaved { ui.label("Not saved", style: bad) }
      ui.label(right)
    },
  )
}

// A line across its column, with text at either end.
pub fn rule(left: [Run], right: [Run] = []) {
  ui.canvas(height: :fixed(1), (edit frame) => {
    frame.put(0, 0, "─".repeat(frame.columns), faint)
    frame.put_row(0, 0, left + [run(" "), run("─", faint)])
    if not right.is_empty() {
      frame.put_row(frame.columns - tui.row_width(right) - 1, 0, [run(" ")] + right)
    }
  })
}

// Lists keys, each with what it does.
pub fn key_line(keys: [(Str, Str)]) {
  ui.row(
    gap: 3,
    () => for (key, action) in keys {
      ui.styled_text([run(key, strong), run(" {action}", faint)], wraps: false)
    },
  )
}
