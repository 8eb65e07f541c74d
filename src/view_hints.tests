// Hints as she takes them at the desk.
import ./campaign { levels }
import ./helpers { level_of, wording_of }
import ./keystrokes { erase_line, season }
import ./player { Player, career_of, player_in_level, screen_after }
import ./policy { Policy }

test "hints appear above the wording, and are counted in the result" {
  expect screen_after("!").contains("Hint: cargo? cargo?")
  expect screen_after("fo!!od").contains("Hint: food cargo?")
  expect screen_after("fo!!od silk{season}").contains("Won in 1 season, with 2 hints")
  expect screen_after("food silk{season}").contains("Won in 1 season, unaided")
}

test "a hint passes over a word that she's got, until no other is left" {
  var player = player_in_level(1, "food")
  expect player.hint_after("!") == "cargo? cargo?"
  expect player.hint_after("!") == "cargo? silk"
  expect player.hint_after("!") == "food silk"

  player = player_in_level(6, "Food except NEGLECT")
  expect player.hint_after("!!") == "cargo? except cause? unless sealed"
  expect player.hint_after("!") == "food except cause? unless sealed"
}

test "under a blank wording, hints fill in from the left" {
  var player = player_in_level(6)
  expect player.hint_after("!!") == "food except cause? unless packing?"
  expect player.hint_after("!") == "food except neglect unless packing?"
}

test "“all” is part of the outline, and costs no hint" {
  var player = player_in_level(3)
  expect player.hint_after("!") == "all except cargo? cause?"
  expect player.hint_after("!!!") == "all except fragile peril"
  expect player.press("all except fragile peril{season}").contains("Won in 1 season, with 3 hints")
}

test "a group doesn't count as its members, nor they as the group" {
  var player = player_in_level(6, "tea sugar cheese except rats")
  expect player.hint_after("!!") == "food except cause? unless packing?"

  player = player_in_level(1, "food cloth luxury")
  expect player.hint_after("!!") == "cargo? silk"
  player = player_in_level(2, "cloth water neglect")
  expect player.hint_after("!!") == "cargo? cause? mould"
}

test "a half-typed word doesn't count, even while its ending is offered" {
  var player = player_in_level(6, "food except negl")
  expect player.app.desk().completion() == "ect"
  expect player.hint_after("!!") == "cargo? except neglect unless packing?"
}

test "a word counts in any clause, even if the wording is unreadable and too long" {
  var player = player_in_level(5, "fire xyzzy theft luxury except")
  expect player.hint_after("!!") == "luxury cause? also cause?"

  player = player_in_level(5, "fire xyzzy luxury also except")
  expect player.hint_after("!!") == "cargo? theft also cause?"

  player = player_in_level(12, "water also luxury except food")
  expect player.hint_after("!!!") == "cargo? peril also cargo? sealed except cause? unless packing?"
  expect player.hint_after("!") == "cargo? peril also cargo? sealed except cause? unless wooden"
  expect player.hint_after("!") == "luxury peril also cargo? sealed except cause? unless wooden"
}

test "with no blank left, a hint isn't counted" {
  var player = player_in_level(1, "silk food")
  expect player.hint_after("!!!!") == "food silk"
  expect player.press(season).contains("Won in 1 season, with 3 hints")
}

test "a word that the firm uses twice is two blanks" {
  var player = Player(career_of(level_of("tea fire also tea rats", "tea fire")))
  expect player.hint_after("\rfire!!") == "tea cause? also cargo? cause?"
  var typist = Player(copy player.app)
  expect player.hint_after("!") == "tea cause? also tea cause?"
  expect typist.hint_after(" tea!") == "tea cause? also cargo? rats"
}

test "a hint goes by the wording as it was at the key, and stays as the wording changes" {
  var player = player_in_level(6)
  expect player.hint_after("!food! neglect") == "cargo? except neglect unless packing?"
  expect player.hint_after(erase_line) == "cargo? except neglect unless packing?"
  expect player.hint_after("sealed!") == "food except neglect unless packing?"
}

test "a replay's hints start afresh, and go by its own wording" {
  var player = player_in_level(1, "food!! silk{season}r")
  expect player.hint_after(each("!!", "silk!!")) == "food cargo?"
  expect player.hint_after("{erase_line}food silk{season}rfood!!") == "cargo? silk"
}

test "a commission's hints pass over her words too" {
  var player = player_in_level(13)
  intended = Policy(player.app.desk().game.saved().intention).known_words()
  terms = intended.filter(word => word is not :joiner(_) | :term(:everything))
  lacking = terms[terms.size - 1]
  hint = player.hint_after("{wording_of(terms.filter(term => term != lacking))}!!")
  expect hint.words().has(lacking.spelling()) and hint.count("?") == terms.size - 1
}

test "hints lead all the way to a win, and a commission is followed by another" {
  var player = player_in_level(levels().size + 1)
  wording = player.hint_after("!".repeat(9))
  expect player.press("{wording}{season}").contains("Watertight")
  expect player.press("\r").contains("Commission No. 2")
}
