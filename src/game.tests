import ./campaign { levels }
import ./helpers { level_of, wording_of }
import ./loss { all_losses }
import ./words { Word }

fn game_of(intention: Str, first_impression: Str, allowance: Size, seed: Int = 1) -> Game {
  Game(level_of(intention, first_impression, allowance), seed)
}

test "in every level the first impression brings claims, and the intention wins" (seed: Int) {
  for level in levels() {
    var game = Game(level, seed)
    expect game.sail(level.first_impression()) is :claims(claims) and claims.size == 3
    expect game.sail(level.first_impression()) == :held_back(:unmended)
    expect game.revealed_intention() is none
    expect game.sail(level.intention()) is :won
    expect game.revealed_intention() == level.intention()
    expect game.seasons == 2 and game.cases.size == 11
  }
}

test "any wording with the same decisions wins" {
  var game = game_of("food except rats", "food", 6)
  wording = each(
    "food unless rats",
    "Tea, sugar, cheese except rats.",
    "all except cloth fragile except rats",
    "all food except rats",
  )
  expect game.sail(Policy(wording)) is :won
}

test "a wording that's wrong about one loss in 360 is caught" {
  var game = game_of("food except tea rats tins", "food", 5)
  loss = Loss { cargo: :tea, cause: :rats, packing: :tins }
  expect game.sail(Policy("food")) == :claims([Case { loss, mark: :refuse }])
  expect game.cases.last()?.mark == :refuse
}

test "a wording that's held back costs no season" {
  var game = game_of("food except rats", "food", 3)
  cases = game.cases
  expect game.sail(Policy("all food except rats")) == :held_back(:too_long)
  expect game.sail(Policy("food except")) == :held_back(:flawed(:nothing_after(1)))
  expect game.sail(Policy("food only")) == :held_back(:flawed(:unknown_word(1)))
  expect game.sail(Policy("")) == :held_back(:unmended)
  expect game.seasons == 0 and game.cases == cases
}

// This player never generalizes, but adds a clause for each loss that she got wrong.
test "patching case by case meets only new claims, and wins in the end" (seed: Int) {
  var game = game_of("tea fire also silk rats except loose", "tea fire", 999, seed)
  var wording = "tea fire", seen = Set.of(game.cases.map(case => case.loss))
  while game.sail(Policy(wording)) is :claims(claims) {
    for case in claims {
      loss = case.loss
      expect not seen.has(loss)
      seen.add(loss)
      joiner = if Policy(wording).decide(loss) is :pay { "except" } else { "also" }
      wording += " {joiner} {loss.cargo.name} {loss.cause.name} {loss.packing.name}"
    }
  }

  expect game.seasons == 3 and game.sail(Policy(wording)) is :won
}

test "whatever is added to a right wording, it wins just if it's still right" (extra: List<Word>) {
  var game = game_of("food except rats", "food", 8)
  policy = Policy("food except rats {wording_of(extra)}")
  is_right = all_losses().all(loss => {
    (policy.decide(loss) is :pay) == (loss.cargo is :tea | :sugar | :cheese and loss.cause != :rats)
  })

  expect (game.sail(policy) is :won) == (is_right and extra.size <= 5 and policy.flaw() is none)
}
