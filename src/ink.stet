// The colors that the screens share, and short ways to make styled text.
import extra/tui { Run, Style }
import ./words { Kind, Term, Word }

pub const plain = Style {}
pub const faint = Style { dim: true }
pub const strong = Style { bold: true }

table kind_color(kind: Kind) -> tui.Color {
  :cargo    => :yellow
  :cause    => :cyan
  :packing  => :magenta
  :anything => :usual
}

pub fn word_style(word: Word) -> Style {
  match word {
    :term(term) => Style { color: kind_color(term.kind()), bold: term is :group(_) | :everything }
    :joiner(_) => strong
  }
}

pub fn run(text: Str, style: Style = plain) -> Run { Run { text, style } }

pub fn term_run(term: Term) -> Run { run(term.spelling(), word_style(:term(term))) }
