// Chooses which losses the player gets to see: the opening stack, and each season's claims.
import random { Rng }
import ./level { Level }
import ./loss { Loss, all_losses }
import ./policy { Policy }

// The opening stack has up to this many losses to pay, and as many to refuse.
pub const past_losses_per_verdict = 4

pub const max_claims_per_season = 3

// Returns losses on which the intention and the first impression agree. Those to be paid are as
// varied as they can be, and those to be refused lie close to them, where they say the most.
pub fn past_losses(level: Level, edit rng: Rng) -> List<Loss> {
  intention = level.intention()
  agreed =
    all_losses().filter(loss => intention.decide(loss) == level.first_impression().decide(loss))
  paid = choose(
    agreed.filter(loss => intention.decide(loss) is :pay),
    past_losses_per_verdict,
    edit rng,
    (loss, chosen) => sameness(loss, chosen),
  )
  refused = choose(
    agreed.filter(loss => intention.decide(loss) is :refuse),
    past_losses_per_verdict,
    edit rng,
    (loss, chosen) => sameness(loss, chosen)
      + if is_near_miss(loss, paid, intention) { 0 } else { 9 },
  )
  paid + refused
}

// Returns every possible loss that the two decide differently.
pub fn differences(policy: Policy, intention: Policy) -> List<Loss> {
  claim every loss: Loss {
    result.has(loss) == (policy.decide(loss) != intention.decide(loss))
  }

  all_losses().filter(loss => policy.decide(loss) != intention.decide(loss))
}

// Returns a few of the differences, or none if there aren't any. First they show different
// mistakes, then they contrast with a loss that's `known`, and then they're unlike one another.
pub fn new_claims(policy: Policy, intention: Policy, known: [Loss], edit rng: Rng) -> List<Loss> {
  claim result.is_empty() == every loss: Loss { policy.decide(loss) == intention.decide(loss) }
  claim every loss in result { policy.decide(loss) != intention.decide(loss) }

  choose(differences(policy, intention), max_claims_per_season, edit rng, (loss, chosen) => {
    repeats = chosen.count(other => is_same_mistake(loss, other, policy, intention))
    contrast = if is_near_miss(loss, known, intention) { 0 } else { 2 }
    10 * repeats + contrast + sameness(loss, chosen)
  })
}

fn sameness(loss: Loss, others: [Loss]) -> Int { others.sum(other => loss.likeness(other)) }

// Whether changing one thing about this loss gives one of the others, with the opposite verdict.
fn is_near_miss(loss: Loss, others: [Loss], intention: Policy) -> Bool {
  others.any(
    other => loss.likeness(other) == 2 and intention.decide(other) != intention.decide(loss)
  )
}

fn is_same_mistake(a: Loss, b: Loss, policy: Policy, intention: Policy) -> Bool {
  policy.deciding_clause(a) == policy.deciding_clause(b)
    and intention.deciding_clause(a) == intention.deciding_clause(b)
}

// Takes the cheapest candidate again and again, given those already chosen. Chance breaks ties.
fn choose(
  take candidates: List<Loss>,
  count: Size,
  edit rng: Rng,
  cost: fn(Loss, [Loss]) -> Int,
) -> List<Loss> {
  claim result.size == min(count, (old candidates).size)
  claim every loss in result { (old candidates).has(loss) }

  rng.shuffle(edit candidates)
  var chosen = List<Loss>()
  while chosen.size < count {
    cheapest = candidates.find_min_by(loss => cost(loss, chosen)) else break
    chosen.push(candidates.remove(cheapest))
  }

  chosen
}
