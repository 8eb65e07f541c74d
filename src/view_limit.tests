// The limit of 200 characters on a wording.
import ./app { App }
import ./keystrokes { backspace, left, right, season, undo }
import ./player { career_with_saved, last_line, player_in_level }

const full_notice = "A wording holds at most 200 characters."

test "keys past the 200th character are refused, and the desk says so" {
  text = "the quick brown fox ".repeat(10)
  var player = player_in_level(1, text)
  expect not player.press("").contains(full_notice)
  screen = player.press("the")
  expect screen.contains("40 of 2 words") and screen.contains(full_notice)
  expect player.wording() == text
}

test "a paste that's too long is refused whole" {
  var player = player_in_level(1, "food")
  expect player.paste("the quick brown fox ".repeat(2500)).contains(full_notice)
  expect player.wording() == "food"
}

test "a refused paste is no step to undo" {
  var player = player_in_level(1, "food")
  line_of_keys = last_line(player.paste(" silk"))
  expect last_line(player.paste("x".repeat(200))) == full_notice
  expect player.wording() == "food silk"
  expect last_line(player.press(undo)) == line_of_keys and line_of_keys.starts_with("Enter sail")
  expect player.wording() == "food"
}

test "the limit counts code points, and not bytes, columns or what looks like one letter" {
  var player = player_in_level(1)
  expect player.paste(each("food{"\u{3000}".repeat(193)}silk", "e{"\u{301}".repeat(200)}"))
    .contains(full_notice)
  expect player.wording() == ""
  _ = player.paste("food{"\u{3000}".repeat(192)}silk")
  expect player.press(season).contains("Watertight")
}

test "Tab is refused whole if its letters and its space don't all fit" {
  wording = "food{" ".repeat(each(192, 193))}sil"
  var player = player_in_level(1)
  _ = player.paste(wording)
  expect player.press("\t").contains(full_notice) and player.wording() == wording
}

test "the notice of the limit lasts until the wording changes, or she presses Enter" {
  var player = player_in_level(1, "food and\r")
  expect player.paste("x".repeat(200)).contains(full_notice)
  expect player.press("{left}{right}").contains(full_notice)
  (key, footer) = each((backspace, "Esc levels"), ("\r", "isn't in the word list."))
  expect player.press(key).contains(footer)
}

test "a longer wording that's saved opens whole, and can only be shortened" {
  var player = player_in_level(1, career: career_with_saved("food ".repeat(100)))
  expect player.press("").contains("100 of 2 words")
  expect player.press("x").contains(full_notice) and player.wording() == "food ".repeat(100)
  expect player.press(backspace.repeat(5)).contains("99 of 2 words")
  expect player.press(undo).contains(full_notice)
  expect player.wording() == "food ".repeat(99)
}

test "a longer wording that's saved can win, and its record opens whole" {
  wording = "food{" ".repeat(300)}silk"
  var player = player_in_level(1, career: career_with_saved(wording))
  expect player.press(season).contains("Watertight")
  expect App.restored(player.app.saved(), 1)?.desks[0].record?.shortest.text == wording
}
