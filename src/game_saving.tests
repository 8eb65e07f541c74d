test "a save is refused if a repeated word's second blank was filled before its first" {
  var saved = game_of("tea fire also tea rats", "tea fire", 5).saved()
  saved.hints = 3
  saved.filled = [0, 3]
  expect Game.restored(saved, 1) is not none
  saved.filled = [3, 0]
  expect Game.restored(saved, 1) is none
}
