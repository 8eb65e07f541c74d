// A loss is one cargo, lost to one cause, in one kind of packing. Every combination can happen.

pub type Cargo = tea | sugar | cheese | silk | wool | cotton | china | clocks | glass
pub type Cause = storm | wreck | fire | leak | rats | mould | pirates | crew
pub type Packing = crates | kegs | tins | sacks | loose

pub data Loss { cargo: Cargo, cause: Cause, packing: Packing }

// Returns how many of cargo, cause and packing the two have in common.
pub fn Loss.likeness(self, other: Loss) -> Int {
  [@cargo == other.cargo, @cause == other.cause, @packing == other.packing].count(same => same)
}

// Returns each possible loss once.
pub fn all_losses() -> List<Loss> {
  claim every loss: Loss { result.has(loss) }

  var losses = List<Loss>()
  for cargo in Cargo.all {
    for cause in Cause.all {
      for packing in Packing.all { losses.push(Loss { cargo, cause, packing }) }
    }
  }

  losses
}

expect all_losses().size == 360

test "every loss is listed once" (loss: Loss) {
  expect all_losses().count(listed => listed == loss) == 1
}
