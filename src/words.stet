// The words that a policy may use, and which losses each one describes.
import ./loss { Cargo, Cause, Loss, Packing, all_losses }

// What a term says something about. Only `all` is about `anything`.
pub type Kind = cargo | cause | packing | anything

// A word that describes losses.
pub type Term = cargo(Cargo) | cause(Cause) | packing(Packing) | group(Group) | everything

// A word that joins one phrase of terms to the next.
pub type Joiner = also | except | unless

pub type Word = term(Term) | joiner(Joiner)

// A word that stands for several others. Groups overlap on purpose, so that there's often more than
// one way to save a word.
pub table Group | kind: Kind {
  food          | :cargo
  cloth         | :cargo
  fragile       | :cargo
  luxury        | :cargo
  peril         | :cause
  water         | :cause
  neglect       | :cause
  theft         | :cause
  wooden        | :packing
  sealed        | :packing
  flimsy        | :packing
}

fn Group.includes(self, loss: Loss) -> Bool {
  match self {
    :food => loss.cargo is :tea | :sugar | :cheese
    :cloth => loss.cargo is :silk | :wool | :cotton
    :fragile => loss.cargo is :china | :clocks | :glass
    :luxury => loss.cargo is :tea | :silk | :china
    :peril => loss.cause is :storm | :wreck | :fire
    :water => loss.cause is :storm | :wreck | :leak
    :neglect => loss.cause is :leak | :rats | :mould
    :theft => loss.cause is :pirates | :crew
    :wooden => loss.packing is :crates | :kegs
    :sealed => loss.packing is :kegs | :tins
    :flimsy => loss.packing is :sacks | :loose
  }
}

// Returns the single cargoes, causes or packings that the group stands for. They're worked out from
// `includes`, so that the list on the screen can't disagree with the decisions.
pub fn Group.members(self) -> List<Term> {
  losses = all_losses()
  single_terms().filter(term => losses.all(loss => @includes(loss) or not term.fits(loss)))
}

pub fn Term.kind(self) -> Kind {
  match self {
    :cargo(_) => :cargo
    :cause(_) => :cause
    :packing(_) => :packing
    :group(group) => group.kind
    :everything => :anything
  }
}

pub fn Term.fits(self, loss: Loss) -> Bool {
  match self {
    :cargo(cargo) => loss.cargo == cargo
    :cause(cause) => loss.cause == cause
    :packing(packing) => loss.packing == packing
    :group(group) => group.includes(loss)
    :everything => true
  }
}

pub fn Term.spelling(self) -> Str {
  match self {
    :cargo(cargo) => cargo.name
    :cause(cause) => cause.name
    :packing(packing) => packing.name
    :group(group) => group.name
    :everything => "all"
  }
}

pub fn Word.spelling(self) -> Str {
  match self {
    :term(term) => term.spelling()
    :joiner(joiner) => joiner.name
  }
}

pub fn single_terms() -> List<Term> {
  Cargo.all.map(cargo => Term.cargo(cargo))
    + Cause.all.map(cause => Term.cause(cause))
    + Packing.all.map(packing => Term.packing(packing))
}

pub const vocabulary: List<Word> = Joiner.all.map(joiner => Word.joiner(joiner))
  + [Word.term(:everything)]
  + Group.all.map(group => Word.term(:group(group)))
  + single_terms().map(term => Word.term(term))

// Returns the word with this spelling, in capitals or not.
pub fn look_up(spelling: Str) -> Word? {
  claim every word: Word {
    (result == word) == word.spelling().equals_no_case_ascii(spelling)
  }

  vocabulary.first_where(word => word.spelling().equals_no_case_ascii(spelling))
}
