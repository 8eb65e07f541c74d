import ./campaign { levels }
import ./game { Case }
import ./helpers { Wording, wording_of }
import ./loss { Cargo, Loss, all_losses }
import ./player {
  Action, Cells, Player, career_with_saved, last_line, new_career, on_one_line, player_in_level,
  row_of, screen_after,
}
import ./policy { Policy, Verdict }
import ./saved { SavedRecord }
import ./words { Word, vocabulary }
import /test/keystrokes { backspace, down, erase_line, escape, season, up }

// Returns the color of each row in the list of losses.
fn loss_colors(frame: tui.Frame) -> List<tui.Color> {
  frame.runs().filter_map(row => {
    row.first_where(run => run.text.starts_with("✓ ") or run.text.starts_with("✗ "))?.style.color
  })
}

test "losses change color on the key that finishes a word" {
  var player = player_in_level(1, "foo")
  expect loss_colors(player.look())[..8] == [:red, :red, :red, :red, :green, :green, :green, :green]
  screen = player.press("d")
  expect loss_colors(player.look()) == List.filled(8, tui.Color.green)
  expect screen.contains("All 8 right. Press Enter to sail.")
}

test "the deciding words are shown, and underlined in the wording" {
  var player = player_in_level(1, "wool food ")
  frame = player.look()
  expect frame.text().contains("yes: food") and frame.text().contains("no: not covered")
  expect frame.text().contains("Your policy pays, by “food”.")
  expect frame.runs()[3].filter(run => run.style.underline).map(run => run.text) == ["food"]
  expect screen_after("food{down.repeat(7)}").contains("since none of its words cover this")
}

test "a season's claims join the losses" {
  expect screen_after("food{season}").contains("8 of 11 right")
}

test "the firm's wording is shown after a win, and Enter goes on to the next level" {
  var player = Player()
  won = player.press("\rsilk food{season}")
  expect on_one_line(won).contains("Your wording silk food The firm's own wording food silk")
  expect player.press("\r").contains(levels()[1].brief)
  expect player.press(escape).contains("won in 1 season")
}

test "a level that's won stays won, and is skipped on the way to the next" {
  var player = player_in_level(2, "cloth water mould{season}")
  expect player.press(escape).contains("1 level won")
  expect player.press("\r").contains("The firm's own wording")
  _ = player.press(escape)
  expect player.press("{up}\rfood silk{season}\r").contains(levels()[2].brief)
}

test "leaving a level keeps the work on its desk" {
  var player = player_in_level(2, "cloth wat{escape}")
  expect player.press("{down}\r").contains(levels()[2].brief)
  _ = player.press(escape)
  expect player.press("{up}\rer").contains("Pay for cloth lost to water.")
}

test "q is a letter at the desk, and quits from the list of levels" {
  var player = player_in_level(1, "q{escape}")
  expect not player.session.has_quit()
  _ = player.press("q")
  expect player.session.has_quit()
}

test "every level can be won from the keyboard" {
  var player = player_in_level(1)
  for level in levels() {
    expect player.press("{level.intention().text}{season}").contains("The firm's own wording")
    _ = player.press("\r")
  }

  expect player.look().text().contains("Commission No. 1")
  expect player.press(escape).contains("12 levels won")
}

test "a voyage brings its claims in one at a time, and then waits" {
  var player = Player()
  expect player.press("\rfood\r").count("✗") == 0
  expect player.watch(10).count("✗ The firm would have paid.") == 1
  expect player.watch(30).count("✗ The firm would have paid.") == 2
  home = player.watch(60)
  expect home.count("✗") == 3 and home.contains("with 3 claims for your desk")
  expect player.session.next_timeout() is none
  expect player.press("\r").contains("Season 2")
}

test "a winning voyage has losses that the firm agrees with" {
  home = screen_after("food silk\r\r")
  expect home.count("✓ The firm agrees.") == 3 and home.count("Your policy pays") == 2
  expect home.contains("nobody has found a thing to argue about")
}

test "a wording that pays too much is told that the firm would have refused" {
  var player = Player()
  home = player.press("{down.repeat(6)}\rall except luxury theft\r\r")
  expect home.count("Your policy pays, by “all”.") == 3
  expect home.count("✗ The firm would have refused.") == 3
}

test "the firm's remark at sea follows its mark, whether or not the level is won" {
  var player = Player()
  _ = player.press(each("\rfood", "\rfood silk\r"))
  (cargo, mark, remark) = each(
    (Cargo.tea, Verdict.pay, "✓ The firm agrees."),
    (:tea, :refuse, "✗ The firm would have refused."),
    (:wool, :pay, "✗ The firm would have paid."),
    (:wool, :refuse, "✓ The firm agrees."),
  )
  case = Case { loss: Loss { cargo, cause: :fire, packing: :tins }, mark }
  expect player.voyage_with(case).contains(remark)
}

// Every word of these decides the loss. The second is as long as any that could sail.
test "a long list of deciding words is shown whole at sea" {
  wording = each("fragile neglect except water wooden unless luxury sealed", "fragile ".repeat(9))
  var player = player_in_level(1, wording)
  case = Case { loss: Loss { cargo: :china, cause: :leak, packing: :kegs }, mark: :refuse }
  expect player.voyage_with(case).contains("yes: {wording.trim()}")
  expect levels().all(level => level.allowance <= 9)
}

fn tells_ruling(screen: Str, policy: Policy, loss: Loss) -> Bool {
  reason = policy.quote(policy.deciding_words(loss))
  if reason.is_empty() {
    return screen.contains("Your policy refuses, since none of its words")
  }

  (verb, answer) = if policy.decide(loss) is :pay { ("pays", "yes") } else { ("refuses", "no") }
  screen.lines().any(line => line.trim() == "Your policy {verb}, by “{reason}”.")
    or screen.lines().any(line => line.trim() == "{answer}: {reason}")
}

test "the desk and the sea both show each verdict, with just its deciding words" (chosen: Wording) {
  set_time_limit(120s)
  var player = player_in_level(1)
  player.act(:paste(wording_of(chosen)))
  policy = Policy(wording_of(chosen))
  for case in player.app.desk().sorted_cases() {
    frame = player.look()
    expect tells_ruling(frame.text(), policy, case.loss)
    expect tells_ruling(player.voyage_with(case), policy, case.loss)
    underlined = frame.runs()[3].filter(run => run.style.underline).map(run => run.text)
    expect underlined.join(" ") == policy.quote(policy.deciding_words(case.loss))
    _ = player.press(down)
  }
}

test "each row of the list has its loss, its mark and its last deciding words" (
  chosen: Wording,
  seed: Int,
) {
  set_time_limit(120s)
  policy = Policy(wording_of(chosen))
  var player = player_in_level(12, "luxury peril{season}{erase_line}", new_career(seed))
  player.act(:paste(policy.text))
  expect player.app.desk().game.cases.size == 11 and player.wording() == policy.text
  rows = player.look().runs().filter_map(row => {
    row.first_where(run => run.text.starts_with("✓ ") or run.text.starts_with("✗ "))
  })

  cases = player.app.desk().sorted_cases()
  expect Set.of(cases) == Set.of(player.app.desk().game.cases) and rows.size == cases.size
  for at, case in cases {
    (loss, verdict) = (case.loss, policy.decide(case.loss))
    (tick, color) = if verdict == case.mark { ("✓", tui.Color.green) } else { ("✗", :red) }
    (facts, some(reason)) = on_one_line(rows[at].text).cut(':') else panic("it has no ruling")
    expect rows[at].style.color == color
    expect facts
      == "{tick} {loss.cargo.name} {loss.cause.name} {loss.packing.name} {case.mark.name} "
        + if verdict is :pay { "yes" } else { "no" }

    deciding = policy.quote(policy.deciding_words(loss))
    if reason.strip_prefix("…") is some(last_words) {
      expect deciding.ends_with(" {last_words}")
    } else {
      expect reason.trim() == if deciding.is_empty() { "not covered" } else { deciding[..] }
    }
  }
}

// Finds a loss on the chart as the player would, by the labels.
fn chart_cell(lines: [Str], loss: Loss) -> Char? {
  header = try lines.find_last_where(line => line.trim().starts_with("storm "))
  block = try lines[header].words().list().find(loss.cause.name)
  initials = try lines[header + 1].words().get(block)
  row = try lines[header..].first_where(line => line.words().first() == loss.cargo.name)
  cells = try row.words().get(block + 1)
  cells.char_list().get(try initials.find(loss.packing.name[0]))
}

test "each cell of the chart has the wording's verdict, or the firm's mark" (
  chosen: Wording,
  seed: Int,
) {
  set_time_limit(120s)
  policy = Policy(wording_of(chosen))
  var player = player_in_level(12, "luxury peril{season}{erase_line}", new_career(seed))
  player.act(:paste(policy.text))
  expect player.app.desk().game.cases.size == 11 and player.wording() == policy.text
  screen = player.press("=")
  lines = screen.lines()
  for loss in all_losses() {
    mark = player.app.desk().game.cases.first_where(case => case.loss == loss)?.mark
    expect chart_cell(lines, loss) == match (policy.decide(loss), mark) {
      (:pay, none) => '■'
      (:refuse, none) => '·'
      (:pay, some(:pay)) => 'p'
      (:refuse, some(:refuse)) => 'r'
      (:refuse, some(:pay)) => 'P'
      (:pay, some(:refuse)) => 'R'
    }
  }
}

test "keys at sea don't reach the wording" {
  expect screen_after("food\rxyz\r{backspace}\r").contains("Pay for food.")
}

test "the chart shows what the wording pays, and which losses it gets wrong" {
  chart = screen_after("food=")

  // Two aren't cells.
  expect chart.contains("EVERY POSSIBLE LOSS") and chart.count("■") == 120 - 4 + 2
  tea_row = screen_after("=tea fire tins").lines().first_where(line => line.starts_with(" tea    "))
  expect tea_row is some(line)
    and line.words().get(3) is some(block)
    and block.char_list()[2] == '■'
  expect screen_after("food{season}=")
    .lines()
    .any(line => line.starts_with(" silk") and line.count("P") == 3)
  expect screen_after("food==").contains("CARGOES")
}

test "the chart doesn't offer to move through a list that isn't there" {
  expect screen_after("food").contains("↑↓ losses") and not screen_after("food=").contains("↑↓")
}

test "a win shows the chart of all that's paid" {
  expect screen_after("food silk{season}").count("■") == 160 + 1  // One is in the legend.
}

test "nothing on the desk is cut off at 80 by 24, in any level" {
  var player = Player()
  for _ in levels() {
    expect not player.press("\r").contains("…") and not player.press("!").contains("…")
    expect not player.press("=").contains("…")
    _ = player.press(escape)
    _ = player.press(down)
  }
}

test "a wording that's pasted with its line break hides nothing" {
  var player = player_in_level(1)
  player.act(:paste("food silk\n"))
  expect player.press("=").contains("food silk")
  expect player.press("=").contains("all  also  except  unless")
}

test "a reading that needs a third row is shown to its end" {
  screen = screen_after("wooden theft also sealed water except flimsy peril")
  expect on_one_line(screen).contains("lost to peril in flimsy packing.")
}

table Gap    | typed: Str {
  space      | " "
  comma      | ", "
  line_break | "\n"
}

type Draft = List<(Word, Gap)> where it.size <= 30
type Spare = Int where 0 <= it <= 4

test "no draft hides itself, the word list or the chart" (
  draft: Draft,
  wider: Spare,
  taller: Spare,
) {
  set_time_limit(120s)
  text = draft.map(((word, gap)) => "{word.spelling()}{gap.typed}").join("")
  can_be_pasted = text.char_count() <= 200
  career = career_with_saved(if can_be_pasted { "" } else { text })
  var player = Player(career, (80 + wider, 24 + taller))
  _ = player.press("\r")
  if can_be_pasted { player.act(:paste(text)) }
  expect player.wording() == text
  (list, chart) = (player.press(""), player.press("="))

  desk = player.app.desk()
  (rows, _) = desk.editor.visible_rows(78 + wider, 3)
  for screen in [list, chart] {
    for at, row in rows {
      expect screen.lines()[3 + at].trim() == row.map(run => run.text).join("").trim()
    }

    expect screen.contains(" right") and screen.contains("Esc levels")
  }

  expect list.contains("all  also  except  unless")
  expect list.contains(prose.ruling(desk.policy, desk.sorted_cases()[0].loss, 78 + wider))
  expect chart.contains("A red capital is wrong.")
  for cargo in Cargo.all { expect chart.contains("\n {cargo.name.pad_end(8)}") }
}

test "the wordiest policies that could sail are read back whole" {
  :term(term) = each(vocabulary) else return
  next = each("", "also ", "except ", "unless ") + term.spelling()
  wording = term.spelling() + " {next}".repeat(8 / next.words().count())
  screen = screen_after(each("", "=") + wording)
  expect on_one_line(screen).contains(prose.reading(Policy(wording)))
}

test "whatever she does, the policy is what's typed and no mark changes" (actions: List<Action>) {
  set_time_limit(480s)
  var player = player_in_level(1, "food ")
  for action in actions {
    before = player.app.desks.map(desk => desk.game.cases)
    (open, was_at_win) = (player.app.current, player.app.screen is :victory)
    player.act(action)
    for at, cases in before {
      desk = player.app.desks[at]
      expect desk.policy.text == desk.editor.text()

      // A text is many keys, so it may reach the screen of a win and press r there.
      may_be_replay = if action is :text(text) {
        text.contains("r") and desk.has_been_won()
      } else {
        was_at_win and at == open
      }

      expect may_be_replay or desk.game.cases[..cases.size] == cases
    }
  }
}

table keys_named(name: Str) -> List<tui.Key> {
  "Enter" => [:enter]
  "Tab"   => [:tab]
  "Esc"   => [:escape]
  "↑↓"    => [:up, :down]
  else    => name.char_list().map(char => tui.Key.char(char))
}

test "every screen listens for each key that its last line offers" {
  var player = Player()
  _ = player.press(each("", "\r", "\r=", "\r?", "\rfood\r", "\rfood\r\r", "\rfood silk{season}"))
  for offer in last_line(player.look().text()).split_text("   ") {
    for key in keys_named(offer.trim().cut(' ').0) {
      expect player.session.active_events().has(:key(key, :plain))
    }
  }
}

test "every screen can be drawn at any size" (columns: Cells, rows: Cells) {
  set_time_limit(120s)
  var player = Player(size: (columns, rows))
  for keys in [
    "",
    "\r",
    "food ex!",
    "=",
    "?",
    "\r={backspace.repeat(2)}\r",
    "\r",
    "\rsilk\r\r",
    "\r",
  ] {
    _ = player.press(keys)
  }

  expect player.app.screen is :victory
}

test "a window that's too small says so" {
  var small = Player(size: each((79, 24), (80, 23))), enough = Player()
  expect small.press("\r").contains("Enlarge the window to 80 by 24.")
  expect not enough.press("\r").contains("Enlarge")
}

test "every screen says Not saved after a save fails, and the warning hides nothing" {
  var player = Player()
  _ = player.press(
    each("", "\r", "\r=", "\r?", "\rfood\r", "\rfood\r\r", "\r!!food{season} silk{season}")
  )
  before = player.press("")
  player.app.note_save(has_succeeded: false)
  warned = player.press("")
  expect warned.contains("Not saved")
  expect on_one_line(warned.replace("Not saved", "")) == on_one_line(before)
  player.app.note_save(has_succeeded: true)
  expect player.press("") == before
}

test "the longest titles and records fit, in the list and on a win's screen" {
  var career = new_career().saved()
  career.desks[0].game.allowance = 5
  career.desks[0].game.intention = "food also silk also tea"
  career.desks[0].record = SavedRecord { seasons: 352, hints: 4, shortest: "food silk" }
  var player = Player(App.restored(career, 1) else panic("it breaks no rule"))
  list = player.press("")
  expect row_of(list, "Grocer").ends_with("5 words ✓ won in 352 seasons, with 4 hints ★ 2")
  for level in levels() { expect list.contains(level.title) }
  expect not player.press("\rfood silk{season}").contains("…")
}
