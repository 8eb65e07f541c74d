import ./game { Game }

test "a commission has a full stack and a surprise, and can be won" (seed: Int) {
  var rng = random.new(seed)
  level = commission(1, edit rng)
  expect 5 <= level.allowance <= 8 and level.brief.char_count() <= 78
  expect not has_spare_word(level.intention())

  var game = Game(level, seed)
  expect game.cases.size == 8 and game.cases.count(case => case.mark is :pay) == 4
  expect game.sail(level.first_impression()) is :claims(_)
  expect game.sail(level.intention()) is :won
}

expect has_spare_word(Policy("food tea except rats"))
expect has_spare_word(Policy("food also tea"))
expect not has_spare_word(Policy("food except rats unless tins"))

test "commissions differ from one another" {
  var rng = random.new(1)
  wordings = List.filled_by(20, number => commission(number, edit rng).intention().text)
  expect Set.of(wordings).size == 20
}
