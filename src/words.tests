test "each word is found by its own spelling" (word: Word) {
  expect look_up(word.spelling()) == word
  expect look_up(word.spelling().upper_ascii()) == word
}

expect look_up("") is none
expect look_up("te") is none
expect look_up("teas") is none

test "a group fits just the losses that its listed members fit" (group: Group, loss: Loss) {
  expect group.members().all(member => member.kind() == group.kind)
  expect Term.group(group).fits(loss) == group.members().any(member => member.fits(loss))
}

// The screen lists words only by their groups.
test "every cargo, cause and packing is in a group" {
  for term in single_terms() { expect Group.all.any(group => group.members().has(term)) }
}

// The claims about decisions all take `fits` on trust, so this says what it means a second time.
table meaning(group: Group) -> Str {
  :food    => "tea sugar cheese"
  :cloth   => "silk wool cotton"
  :fragile => "china clocks glass"
  :luxury  => "tea silk china"
  :peril   => "storm wreck fire"
  :water   => "storm wreck leak"
  :neglect => "leak rats mould"
  :theft   => "pirates crew"
  :wooden  => "crates kegs"
  :sealed  => "kegs tins"
  :flimsy  => "sacks loose"
}

test "each term fits just the losses that it names, and is of the kind that it names" {
  for word in vocabulary {
    :term(term) = word else continue
    names = if term is :group(group) { meaning(group) } else { term.spelling() }
    for loss in all_losses() {
      facts: [(Kind, Str); 4] = [
        (:cargo, loss.cargo.name),
        (:cause, loss.cause.name),
        (:packing, loss.packing.name),
        (:anything, "all"),
      ]
      named = facts.first_where(((_, fact)) => names.words().has(fact))
      expect term.fits(loss) == (named is not none)
      if named is some((kind, _)) { expect term.kind() == kind }
    }
  }
}
