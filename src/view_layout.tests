// Everything fits at 80 by 24, and any size can be drawn.
import ./app { App }
import ./campaign { levels }
import ./keystrokes { backspace, down, escape, season }
import ./loss { Cargo }
import ./player {
  Cells, Player, career_with_saved, new_career, on_one_line, player_in_level, row_of, screen_after,
}
import ./policy { Policy }
import ./prose
import ./saved { SavedRecord }
import ./words { Word, vocabulary }

test "nothing on the desk is cut off at 80 by 24, in any level" {
  var player = Player()
  for _ in levels() {
    expect not player.press("\r").contains("…") and not player.press("!").contains("…")
    expect not player.press("=").contains("…")
    _ = player.press(escape)
    _ = player.press(down)
  }
}

test "a wording that's pasted with its line break hides nothing" {
  var player = player_in_level(1)
  player.act(:paste("food silk\n"))
  expect player.press("=").contains("food silk")
  expect player.press("=").contains("all  also  except  unless")
}

test "a reading that needs a third row is shown to its end" {
  screen = screen_after("wooden theft also sealed water except flimsy peril")
  expect on_one_line(screen).contains("lost to peril in flimsy packing.")
}

table Gap    | typed: Str {
  space      | " "
  comma      | ", "
  line_break | "\n"
}

type Draft = List<(Word, Gap)> where it.size <= 30
type Spare = Int where 0 <= it <= 4

test "no draft hides itself, the word list or the chart" (
  draft: Draft,
  wider: Spare,
  taller: Spare,
) {
  set_time_limit(120s)
  text = draft.map(((word, gap)) => "{word.spelling()}{gap.typed}").join("")
  can_be_pasted = text.char_count() <= 200
  career = career_with_saved(if can_be_pasted { "" } else { text })
  var player = Player(career, (80 + wider, 24 + taller))
  _ = player.press("\r")
  if can_be_pasted { player.act(:paste(text)) }
  expect player.wording() == text
  (list, chart) = (player.press(""), player.press("="))

  desk = player.app.desk()
  (rows, _) = desk.editor.visible_rows(78 + wider, 3)
  for screen in [list, chart] {
    for at, row in rows {
      expect screen.lines()[3 + at].trim() == row.map(run => run.text).join("").trim()
    }

    expect screen.contains(" right") and screen.contains("Esc levels")
  }

  expect list.contains("all  also  except  unless")
  expect list.contains(prose.ruling(desk.policy, desk.sorted_cases()[0].loss, 78 + wider))
  expect chart.contains("A red capital is wrong.")
  for cargo in Cargo.all { expect chart.contains("\n {cargo.name.pad_end(8)}") }
}

test "the wordiest policies that could sail are read back whole" {
  :term(term) = each(vocabulary) else return
  next = each("", "also ", "except ", "unless ") + term.spelling()
  wording = term.spelling() + " {next}".repeat(8 / next.words().count())
  screen = screen_after(each("", "=") + wording)
  expect on_one_line(screen).contains(prose.reading(Policy(wording)))
}

test "every screen can be drawn at any size" (columns: Cells, rows: Cells) {
  set_time_limit(120s)
  var player = Player(size: (columns, rows))
  erase_ex = backspace.repeat(2)
  for keys in ["", "\r", "food ex!", "=", "?", "\r={erase_ex}\r", "\r", "\rsilk\r\r", "\r"] {
    _ = player.press(keys)
  }

  expect player.app.screen is :victory
}

test "a window that's too small says so" {
  var small = Player(size: each((79, 24), (80, 23))), enough = Player()
  expect small.press("\r").contains("Enlarge the window to 80 by 24.")
  expect not enough.press("\r").contains("Enlarge")
}

test "every screen says Not saved after a save fails, and the warning hides nothing" {
  var player = Player()
  _ = player.press(
    each("", "\r", "\r=", "\r?", "\rfood\r", "\rfood\r\r", "\r!!food{season} silk{season}")
  )
  before = player.press("")
  player.app.note_save(has_succeeded: false)
  warned = player.press("")
  expect warned.contains("Not saved")
  expect on_one_line(warned.replace("Not saved", "")) == on_one_line(before)
  player.app.note_save(has_succeeded: true)
  expect player.press("") == before
}

test "the longest titles and records fit, in the list and on a win's screen" {
  var career = new_career().saved()
  career.desks[0].game.allowance = 5
  career.desks[0].game.intention = "food also silk also tea"
  career.desks[0].record = SavedRecord { seasons: 352, hints: 4, shortest: "food silk" }
  var player = Player(App.restored(career, 1) else panic("it breaks no rule"))
  list = player.press("")
  expect row_of(list, "Grocer").ends_with("5 words ✓ won in 352 seasons, with 4 hints ★ 2")
  for level in levels() { expect list.contains(level.title) }
  expect not player.press("\rfood silk{season}").contains("…")
}
