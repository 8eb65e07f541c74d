// A level's record, and playing it again.
import ./campaign { levels }
import ./helpers { loose_intention, loose_level, shorter_winner }
import ./keystrokes { escape, season, undo, up }
import ./player { Player, career_of, on_one_line, player_in_level, row_of, screen_after }

test "a win's screen shows the record, and the whole chart" {
  won = screen_after("!food{season} silk{season}")
  expect on_one_line(won)
    .contains("record: 2 seasons, with 1 hint, the first time, and 2 words at best food silk")
  expect not won.contains("…") and won.count("■") == 160 + 1
}

test "the list has a star just for a wording that's under the allowance" {
  (wording, star) = each((loose_intention, ""), ("food, luxury also crates", " ★ 4"))
  var player = player_in_level(1, "{wording}{season}", career_of(loose_level()))
  expect row_of(player.press(escape), "Title").ends_with("5 words ✓ won in 1 season, unaided{star}")
}

test "r starts a won level again, and the first win stands" {
  var player = player_in_level(1, "food{season} silk{season}")
  opening = copy player.app.desk().game.cases[..8]
  desk = player.press("r")
  expect desk.contains("Season 1")
    and desk.contains("0 of 2 words")
    and desk.contains(" of 8 right")
  expect not desk.contains("food silk")
  expect not desk.contains("Hint") and player.app.desk().game.cases != opening

  list = player.press("!{escape}")
  expect list.contains("1 level won") and list.contains("won in 2 seasons, unaided")
  expect player.press("\r").contains("Hint: cargo? cargo?")
  won = on_one_line(player.press("silk food{season}"))
  expect won.contains("Won in 1 season, with 1 hint") and won.contains("Your wording silk food")
  expect won.contains("record: 2 seasons, unaided, the first time, and 2 words at best food silk")
  expect not player.press(escape).contains("★") and player.app.desks.size == 13
}

test "undo doesn't bring a win into its replay, and the list doesn't show the replay's season" {
  var player = player_in_level(1, "food silk{season}r")
  expect player.press(undo).contains("0 of 2 words") and player.wording() == ""
  expect player.press("food{season}").contains("Season 2")
  row = row_of(player.press(escape), "Grocer")
  expect row.ends_with("✓ won in 1 season, unaided") and not row.contains("in season 2")
}

test "r clears a desk only from the screen of its win" {
  var player = Player()
  _ = player.press(each("\r", "\rfood silk{season}r"))
  expect player.press("food\rr\rr\r?r\r{escape}").contains("The Senior Partner")
  _ = player.press("r\rr")
  expect player.wording() == "foodr" and player.app.desk().game.cases.size == 11
}

test "a replay can only shorten the record's wording" {
  var player = player_in_level(1, "{loose_intention}{season}", career_of(loose_level()))
  for wording in [shorter_winner, "crates also luxury food", loose_intention] {
    won = on_one_line(player.press("r!{wording}{season}"))
    expect won.contains("Your wording {wording} The")
    expect won.contains("4 words at best {shorter_winner}")
    expect row_of(player.press(escape), "Title").ends_with("won in 1 season, unaided ★ 4")
    _ = player.press("\r")
  }
}

test "the next level is one that was never won, even if another is being replayed" {
  var player = player_in_level(2, "cloth water mould{season}r{escape}")
  expect player.press("{up}\rfood silk{season}\r").contains(levels()[2].brief)
}

test "winning a commission again adds no other" {
  var player = player_in_level(levels().size + 1)
  wording = player.hint_after("!".repeat(9))
  expect player.press("{wording}{season}r{wording}{season}").contains("Won in 1 season, unaided")
  expect player.app.desks.size == 14 and player.press("\r").contains("Commission No. 2")
}
