import ./campaign { levels }

// This level's intention is "food silk".
fn desk_with(wording: Str) -> Desk {
  var desk = Desk(Game(levels()[0], 1))
  for char in wording.chars { expect desk.edit_wording(:key(:char(char), :plain)) }
  desk
}

test "the policy follows each edit" {
  var desk = desk_with("foods")
  expect desk.policy.flaw() == :unknown_word(0)
  expect desk.edit_wording(:key(:backspace, :plain))
  expect desk.policy == Policy("food")
}

expect desk_with("food EX").completion() == "cept"
expect desk_with("food").completion() is none
expect desk_with("food ").completion() is none
expect desk_with("fö").completion() is none

test "a word can be completed at the end, or in the middle" {
  var desk = desk_with("fo")
  desk.complete_word()
  expect desk.policy.text == "food "

  desk = desk_with("fo silk")
  for _ in 0..5 { expect desk.edit_wording(:key(:left, :plain)) }
  desk.complete_word()
  expect desk.policy.text == "food silk"
}

test "an objection lasts until the wording changes" {
  var desk = desk_with("all")
  expect desk.sail() == :held_back(:unmended)
  expect desk.edit_wording(:key(:left, :plain)) and desk.objection == :unmended
  expect desk.edit_wording(:key(:delete, :plain)) and desk.objection is none
}

test "after a season, one of its claims is selected" {
  var desk = desk_with("food")
  expect desk.sail() is :claims(claims) and desk.selected_case() is some(case) and claims.has(case)
}

test "a wording that has won can't be changed" {
  var desk = desk_with("food silk")
  expect desk.sail() is :won
  expect not desk.edit_wording(:key(:backspace, :plain))
  expect desk.editor.text() == "food silk"
}
