test "each word is found by its own spelling" (word: Word) {
  expect look_up(word.spelling()) == word
  expect look_up(word.spelling().upper_ascii()) == word
}

expect look_up("") is none
expect look_up("te") is none
expect look_up("teas") is none

test "a group fits just the losses that its listed members fit" (group: Group, loss: Loss) {
  expect group.members().all(member => member.kind() == group.kind)
  expect Term.group(group).fits(loss) == group.members().any(member => member.fits(loss))
}

// The screen lists words only by their groups.
test "every cargo, cause and packing is in a group" {
  for term in single_terms() { expect Group.all.any(group => group.members().has(term)) }
}
