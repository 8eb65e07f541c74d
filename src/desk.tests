import ./campaign { levels }

// This level's intention is "food silk".
fn desk_with(wording: Str) -> Desk {
  var desk = Desk(Game(levels()[0], 1))
  for char in wording.chars { expect desk.edit_wording(:key(:char(char), :plain)) }
  desk
}

test "the policy follows each edit" {
  var desk = desk_with("foods")
  expect desk.policy.flaw() == :unknown_word(0)
  expect desk.edit_wording(:key(:backspace, :plain))
  expect desk.policy == Policy("food")
}

expect desk_with("food EX").completion() == "cept"
expect desk_with("food").completion() is none
expect desk_with("food ").completion() is none
expect desk_with("fö").completion() is none

test "a word can be completed at the end, or in the middle" {
  var desk = desk_with("fo")
  desk.complete_word()
  expect desk.policy.text == "food "

  desk = desk_with("fo silk")
  for _ in 0..5 { expect desk.edit_wording(:key(:left, :plain)) }
  desk.complete_word()
  expect desk.policy.text == "food silk"
}

test "an objection lasts until the wording changes" {
  var desk = desk_with("all")
  expect desk.sail() == :held_back(:unmended)
  expect desk.edit_wording(:key(:left, :plain)) and desk.notice == :held_back(:unmended)
  expect desk.edit_wording(:key(:delete, :plain)) and desk.notice is none
}

test "after a season, one of its claims is selected" {
  var desk = desk_with("food")
  expect desk.sail() is :claims(claims) and desk.selected_case() is some(case) and claims.has(case)
}

test "a wording that has won can't be changed" {
  var desk = desk_with("food silk")
  expect desk.sail() is :won
  expect not desk.edit_wording(:key(:backspace, :plain))
  expect desk.editor.text() == "food silk"
}

type Edit = key(tui.Key, tui.Mods) | letter(Char) | paste(Text) | erase_word | undo

fn Edit.event(self) -> tui.Event {
  match self {
    :key(key, mods) => :key(key, mods)
    :letter(char) => :key(:char(char), :plain)
    :paste(text) => :paste(text)
    :erase_word => :key(:char('w'), :ctrl)
    :undo => :key(:char('_'), :ctrl)
  }
}

type NearTheLimit = Int where 190 <= it <= 210

test "near the limit, an edit is made in full if it fits or doesn't lengthen, and else not at all" (
  length: NearTheLimit,
  edits: List<Edit>,
) {
  wording = "é ".repeat(length / 2) + "é".repeat(length % 2)
  var desk =
    Desk.restored(SavedDesk { ..desk_with("").saved(), wording }, 1) else panic("it's fair")
  for step in edits {
    before = copy desk.editor
    var unlimited = copy before
    expect desk.edit_wording(step.event()) == unlimited.handle_event(step.event())
    count = unlimited.text().char_count()
    expected = if count <= 200 or count <= before.text().char_count() { unlimited } else { before }
    expect desk.editor.before_cursor == expected.before_cursor
    expect desk.editor.after_cursor == expected.after_cursor
  }
}
