import ./words { Joiner, Term, Word }

pub fn wording_of(chosen: [Word]) -> Text { chosen.map(word => word.spelling()).join(" ") }

// A readable wording of at most nine words.
pub data Intention { first: Term, rest: List<(Joiner?, Term)> } where rest.size <= 4

pub fn Intention.text(self) -> Text {
  pieces = @rest.map(((joiner, term)) => " {joiner?.name else ""} {term.spelling()}")
  @first.spelling() + pieces.join("")
}

// Unicode's space separators, which are its category Zs.
pub const spaces = (
  " \u{A0}\u{1680}\u{2000}\u{2001}\u{2002}\u{2003}\u{2004}\u{2005}\u{2006}\u{2007}"
    + "\u{2008}\u{2009}\u{200A}\u{202F}\u{205F}\u{3000}"
).char_list()

// Unicode's line breaks, apart from the line feed and the carriage return.
pub const rare_line_breaks = "\u{B}\u{C}\u{85}\u{2028}\u{2029}".char_list()
