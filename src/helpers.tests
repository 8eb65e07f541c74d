import ./level { Level }
import ./policy { Policy }
import ./words { Joiner, Term, Word }

pub fn wording_of(chosen: [Word]) -> Text { chosen.map(word => word.spelling()).join(" ") }

// Any nine words or fewer, readable or not.
pub type Wording = List<Word> where it.size <= 9

// A readable wording of at most nine words.
pub data Intention { first: Term, rest: List<(Joiner?, Term)> } where rest.size <= 4

pub fn Intention.text(self) -> Text {
  pieces = @rest.map(((joiner, term)) => " {joiner?.name else ""} {term.spelling()}")
  @first.spelling() + pieces.join("")
}

pub fn level_of(intention: Str, first_impression: Str, allowance: Size = 9) -> Level {
  Level("Title", "Brief", "Advice", Policy(intention), Policy(first_impression), allowance)
}

// A level that can be won with a word to spare.
pub fn loose_level() -> Level { level_of(loose_intention, "food also crates", 5) }

pub const loose_intention = "food also crates also luxury"
pub const shorter_winner = "food luxury also crates"

// Unicode's space separators, which are its category Zs.
pub const spaces = (
  " \u{A0}\u{1680}\u{2000}\u{2001}\u{2002}\u{2003}\u{2004}\u{2005}\u{2006}\u{2007}"
    + "\u{2008}\u{2009}\u{200A}\u{202F}\u{205F}\u{3000}"
).char_list()

// Unicode's line breaks, apart from the line feed and the carriage return.
pub const rare_line_breaks = "\u{B}\u{C}\u{85}\u{2028}\u{2029}".char_list()
