// Going from one screen to another. Each other subject has a file of its own, view_SUBJECT.tests.
import ./campaign { levels }
import ./keystrokes { down, escape, season, up }
import ./player {
  Action, Player, last_line, new_career, on_one_line, player_in_level, screen_after,
}

test "README.md's first win goes as it says, in any career" (seed: Int) {
  set_time_limit(120s)
  var player = Player(new_career(seed))
  opening = player.press("\r")
  expect opening.contains("The Grocer's Account") and opening.contains("4 of 8 right")
  expect player.press("food").contains("All 8 right. Press Enter to sail.")
  expect player.press("\r\r").contains("The fleet is home, with 3 claims for your desk.")
  desk = player.press("\r")
  expect desk.contains("8 of 11 right") and desk.count("✗ silk") == 3
  expect player.press(" silk").contains("All 11 right.")
  expect player.press("\r\r").contains("nobody has found a thing to argue about.")
  won = player.press("\r")
  expect won.contains("Won in 2 seasons, unaided") and won.contains("The firm's own wording")
}

test "the firm's wording is shown after a win, and Enter goes on to the next level" {
  var player = Player()
  won = player.press("\rsilk food{season}")
  expect on_one_line(won).contains("Your wording silk food The firm's own wording food silk")
  expect player.press("\r").contains(levels()[1].brief)
  expect player.press(escape).contains("won in 1 season")
}

test "a level that's won stays won, and is skipped on the way to the next" {
  var player = player_in_level(2, "cloth water mould{season}")
  expect player.press(escape).contains("1 level won")
  expect player.press("\r").contains("The firm's own wording")
  _ = player.press(escape)
  expect player.press("{up}\rfood silk{season}\r").contains(levels()[2].brief)
}

test "leaving a level keeps the work on its desk" {
  var player = player_in_level(2, "cloth wat{escape}")
  expect player.press("{down}\r").contains(levels()[2].brief)
  _ = player.press(escape)
  expect player.press("{up}\rer").contains("Pay for cloth lost to water.")
}

test "Esc skips the voyage, goes ashore and closes the rules" {
  var player = player_in_level(1, "food\r")
  expect player.press(escape).contains("The fleet is home, with 3 claims for your desk.")
  desk = player.press(escape)
  expect desk.contains("Season 2") and player.app.screen is :desk
  expect player.press("?").contains("How to play")
  expect player.press(escape) == desk and player.wording() == "food"
}

test "q is a letter at the desk, and quits from the list of levels" {
  var player = player_in_level(1, "q{escape}")
  expect not player.session.has_quit()
  _ = player.press("q")
  expect player.session.has_quit()
}

test "every level can be won from the keyboard" {
  var player = player_in_level(1)
  for level in levels() {
    expect player.press("{level.intention().text}{season}").contains("The firm's own wording")
    _ = player.press("\r")
  }

  expect player.look().text().contains("Commission No. 1")
  expect player.press(escape).contains("12 levels won")
}

test "the chart doesn't offer to move through a list that isn't there" {
  expect screen_after("food").contains("↑↓ losses") and not screen_after("food=").contains("↑↓")
}

test "whatever she does, the policy is what's typed and no mark changes" (actions: List<Action>) {
  set_time_limit(480s)
  var player = player_in_level(1, "food ")
  for action in actions {
    before = player.app.desks.map(desk => desk.game.cases)
    (open, was_at_win) = (player.app.current, player.app.screen is :victory)
    player.act(action)
    for at, cases in before {
      desk = player.app.desks[at]
      expect desk.policy.text == desk.editor.text()

      // A text is many keys, so it may reach the screen of a win and press r there.
      may_be_replay = if action is :text(text) {
        text.contains("r") and desk.has_been_won()
      } else {
        was_at_win and at == open
      }

      expect may_be_replay or desk.game.cases[..cases.size] == cases
    }
  }
}

table keys_named(name: Str) -> List<tui.Key> {
  "Enter" => [:enter]
  "Tab"   => [:tab]
  "Esc"   => [:escape]
  "↑↓"    => [:up, :down]
  else    => name.char_list().map(char => tui.Key.char(char))
}

test "every screen listens for each key that its last line offers" {
  var player = Player()
  _ = player.press(each("", "\r", "\r=", "\r?", "\rfood\r", "\rfood\r\r", "\rfood silk{season}"))
  for offer in last_line(player.look().text()).split_text("   ") {
    for key in keys_named(offer.trim().cut(' ').0) {
      expect player.session.active_events().has(:key(key, :plain))
    }
  }
}
