import ./campaign { levels }
import ./helpers { wording_of }
import ./words { Word }

test "the opening stack has four of each verdict, and bears out the first impression" (seed: Int) {
  var rng = random.new(seed)
  for level in levels() {
    stack = past_losses(level, edit rng)
    expect stack.size == 8 and Set.of(stack).size == 8
    expect stack.count(loss => level.intention().decide(loss) is :pay) == 4
    expect stack.all(
      loss => level.first_impression().decide(loss) == level.intention().decide(loss)
    )
  }
}

test "claims are distinct differences, three if there are three" (
  written: List<Word>,
  meant: List<Word>,
  seed: Int,
) {
  (policy, intention) = (Policy(wording_of(written)), Policy(wording_of(meant)))
  var rng = random.new(seed)
  claims = new_claims(policy, intention, [], edit rng)
  wrong = all_losses().filter(loss => policy.decide(loss) != intention.decide(loss))
  expect claims.size == min(wrong.size, 3) and Set.of(claims).size == claims.size
  expect claims.all(loss => wrong.has(loss))
}

test "a rare mistake isn't crowded out by a common one" (seed: Int) {
  var rng = random.new(seed)
  claims = new_claims(Policy("food"), Policy("food also cloth except tea rats tins"), [], edit rng)
  expect claims.has(Loss { cargo: :tea, cause: :rats, packing: :tins })
}

test "the first claim contrasts with a known loss if one can" (seed: Int) {
  var rng = random.new(seed)
  known = Loss { cargo: :tea, cause: :fire, packing: :tins }
  claims = new_claims(Policy("food"), Policy("food except rats"), [known], edit rng)
  expect claims[0] == Loss { ..known, cause: :rats }
}
