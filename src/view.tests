import ./campaign { levels }
import ./loss { Cargo }
import ./player {
  Action, Cells, Player, career_with_saved, last_line, new_career, on_one_line, player_in_level,
  row_of, screen_after,
}
import ./policy { Policy }
import ./saved { SavedRecord }
import ./words { Word, vocabulary }
import /test/keystrokes { backspace, down, escape, season, up }

test "the firm's wording is shown after a win, and Enter goes on to the next level" {
  var player = Player()
  won = player.press("\rsilk food{season}")
  expect on_one_line(won).contains("Your wording silk food The firm's own wording food silk")
  expect player.press("\r").contains(levels()[1].brief)
  expect player.press(escape).contains("won in 1 season")
}

test "a level that's won stays won, and is skipped on the way to the next" {
  var player = player_in_level(2, "cloth water mould{season}")
  expect player.press(escape).contains("1 level won")
  expect player.press("\r").contains("The firm's own wording")
  _ = player.press(escape)
  expect player.press("{up}\rfood silk{season}\r").contains(levels()[2].brief)
}

test "leaving a level keeps the work on its desk" {
  var player = player_in_level(2, "cloth wat{escape}")
  expect player.press("{down}\r").contains(levels()[2].brief)
  _ = player.press(escape)
  expect player.press("{up}\rer").contains("Pay for cloth lost to water.")
}

test "q is a letter at the desk, and quits from the list of levels" {
  var player = player_in_level(1, "q{escape}")
  expect not player.session.has_quit()
  _ = player.press("q")
  expect player.session.has_quit()
}

test "every level can be won from the keyboard" {
  var player = player_in_level(1)
  for level in levels() {
    expect player.press("{level.intention().text}{season}").contains("The firm's own wording")
    _ = player.press("\r")
  }

  expect player.look().text().contains("Commission No. 1")
  expect player.press(escape).contains("12 levels won")
}

test "the chart doesn't offer to move through a list that isn't there" {
  expect screen_after("food").contains("↑↓ losses") and not screen_after("food=").contains("↑↓")
}

test "nothing on the desk is cut off at 80 by 24, in any level" {
  var player = Player()
  for _ in levels() {
    expect not player.press("\r").contains("…") and not player.press("!").contains("…")
    expect not player.press("=").contains("…")
    _ = player.press(escape)
    _ = player.press(down)
  }
}

test "a wording that's pasted with its line break hides nothing" {
  var player = player_in_level(1)
  player.act(:paste("food silk\n"))
  expect player.press("=").contains("food silk")
  expect player.press("=").contains("all  also  except  unless")
}

test "a reading that needs a third row is shown to its end" {
  screen = screen_after("wooden theft also sealed water except flimsy peril")
  expect on_one_line(screen).contains("lost to peril in flimsy packing.")
}

table Gap    | typed: Str {
  space      | " "
  comma      | ", "
  line_break | "\n"
}

type Draft = List<(Word, Gap)> where it.size <= 30
type Spare = Int where 0 <= it <= 4

test "no draft hides itself, the word list or the chart" (
  draft: Draft,
  wider: Spare,
  taller: Spare,
) {
  set_time_limit(120s)
  text = draft.map(((word, gap)) => "{word.spelling()}{gap.typed}").join("")
  can_be_pasted = text.char_count() <= 200
  career = career_with_saved(if can_be_pasted { "" } else { text })
  var player = Player(career, (80 + wider, 24 + taller))
  _ = player.press("\r")
  if can_be_pasted { player.act(:paste(text)) }
  expect player.wording() == text
  (list, chart) = (player.press(""), player.press("="))

  desk = player.app.desk()
  (rows, _) = desk.editor.visible_rows(78 + wider, 3)
  for screen in [list, chart] {
    for at, row in rows {
      expect screen.lines()[3 + at].trim() == row.map(run => run.text).join("").trim()
    }

    expect screen.contains(" right") and screen.contains("Esc levels")
  }

  expect list.contains("all  also  except  unless")
  expect list.contains(prose.ruling(desk.policy, desk.sorted_cases()[0].loss, 78 + wider))
  expect chart.contains("A red capital is wrong.")
  for cargo in Cargo.all { expect chart.contains("\n {cargo.name.pad_end(8)}") }
}

test "the wordiest policies that could sail are read back whole" {
  :term(term) = each(vocabulary) else return
  next = each("", "also ", "except ", "unless ") + term.spelling()
  wording = term.spelling() + " {next}".repeat(8 / next.words().count())
  screen = screen_after(each("", "=") + wording)
  expect on_one_line(screen).contains(prose.reading(Policy(wording)))
}

test "whatever she does, the policy is what's typed and no mark changes" (actions: List<Action>) {
  set_time_limit(480s)
  var player = player_in_level(1, "food ")
  for action in actions {
    before = player.app.desks.map(desk => desk.game.cases)
    (open, was_at_win) = (player.app.current, player.app.screen is :victory)
    player.act(action)
    for at, cases in before {
      desk = player.app.desks[at]
      expect desk.policy.text == desk.editor.text()

      // A text is many keys, so it may reach the screen of a win and press r there.
      may_be_replay = if action is :text(text) {
        text.contains("r") and desk.has_been_won()
      } else {
        was_at_win and at == open
      }

      expect may_be_replay or desk.game.cases[..cases.size] == cases
    }
  }
}

table keys_named(name: Str) -> List<tui.Key> {
  "Enter" => [:enter]
  "Tab"   => [:tab]
  "Esc"   => [:escape]
  "↑↓"    => [:up, :down]
  else    => name.char_list().map(char => tui.Key.char(char))
}

test "every screen listens for each key that its last line offers" {
  var player = Player()
  _ = player.press(each("", "\r", "\r=", "\r?", "\rfood\r", "\rfood\r\r", "\rfood silk{season}"))
  for offer in last_line(player.look().text()).split_text("   ") {
    for key in keys_named(offer.trim().cut(' ').0) {
      expect player.session.active_events().has(:key(key, :plain))
    }
  }
}

test "every screen can be drawn at any size" (columns: Cells, rows: Cells) {
  set_time_limit(120s)
  var player = Player(size: (columns, rows))
  for keys in [
    "",
    "\r",
    "food ex!",
    "=",
    "?",
    "\r={backspace.repeat(2)}\r",
    "\r",
    "\rsilk\r\r",
    "\r",
  ] {
    _ = player.press(keys)
  }

  expect player.app.screen is :victory
}

test "a window that's too small says so" {
  var small = Player(size: each((79, 24), (80, 23))), enough = Player()
  expect small.press("\r").contains("Enlarge the window to 80 by 24.")
  expect not enough.press("\r").contains("Enlarge")
}

test "every screen says Not saved after a save fails, and the warning hides nothing" {
  var player = Player()
  _ = player.press(
    each("", "\r", "\r=", "\r?", "\rfood\r", "\rfood\r\r", "\r!!food{season} silk{season}")
  )
  before = player.press("")
  player.app.note_save(has_succeeded: false)
  warned = player.press("")
  expect warned.contains("Not saved")
  expect on_one_line(warned.replace("Not saved", "")) == on_one_line(before)
  player.app.note_save(has_succeeded: true)
  expect player.press("") == before
}

test "the longest titles and records fit, in the list and on a win's screen" {
  var career = new_career().saved()
  career.desks[0].game.allowance = 5
  career.desks[0].game.intention = "food also silk also tea"
  career.desks[0].record = SavedRecord { seasons: 352, hints: 4, shortest: "food silk" }
  var player = Player(App.restored(career, 1) else panic("it breaks no rule"))
  list = player.press("")
  expect row_of(list, "Grocer").ends_with("5 words ✓ won in 352 seasons, with 4 hints ★ 2")
  for level in levels() { expect list.contains(level.title) }
  expect not player.press("\rfood silk{season}").contains("…")
}
