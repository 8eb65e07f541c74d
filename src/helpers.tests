import ./words { Joiner, Term, Word }

pub fn wording_of(chosen: [Word]) -> Text { chosen.map(word => word.spelling()).join(" ") }

// A readable wording of at most nine words.
pub data Intention { first: Term, rest: List<(Joiner?, Term)> } where rest.size <= 4

pub fn Intention.text(self) -> Text {
  pieces = @rest.map(((joiner, term)) => " {joiner?.name else ""} {term.spelling()}")
  @first.spelling() + pieces.join("")
}
