// How the list and the chart show what a wording decides, and by which words.
import extra/tui
import ./helpers { Wording, wording_of }
import ./keystrokes { down, erase_line, season }
import ./loss { Loss, all_losses }
import ./player { new_career, on_one_line, player_in_level, screen_after }
import ./policy { Policy }

// Returns the color of each row in the list of losses.
fn loss_colors(frame: tui.Frame) -> List<tui.Color> {
  frame.runs().filter_map(row => {
    row.first_where(run => run.text.starts_with("✓ ") or run.text.starts_with("✗ "))?.style.color
  })
}

fn tells_ruling(screen: Str, policy: Policy, loss: Loss) -> Bool {
  reason = policy.quote(policy.deciding_words(loss))
  if reason.is_empty() {
    return screen.contains("Your policy refuses, since none of its words")
  }

  (verb, answer) = if policy.decide(loss) is :pay { ("pays", "yes") } else { ("refuses", "no") }
  screen.lines().any(line => line.trim() == "Your policy {verb}, by “{reason}”.")
    or screen.lines().any(line => line.trim() == "{answer}: {reason}")
}

// Finds a loss on the chart as the player would, by the labels.
fn chart_cell(lines: [Str], loss: Loss) -> Char? {
  header = try lines.find_last_where(line => line.trim().starts_with("storm "))
  block = try lines[header].words().list().find(loss.cause.name)
  initials = try lines[header + 1].words().get(block)
  row = try lines[header..].first_where(line => line.words().first() == loss.cargo.name)
  cells = try row.words().get(block + 1)
  cells.char_list().get(try initials.find(loss.packing.name[0]))
}

test "losses change color on the key that finishes a word" {
  var player = player_in_level(1, "foo")
  expect loss_colors(player.look())[..8] == [:red, :red, :red, :red, :green, :green, :green, :green]
  screen = player.press("d")
  expect loss_colors(player.look()) == List.filled(8, tui.Color.green)
  expect screen.contains("All 8 right. Press Enter to sail.")
}

test "the deciding words are shown, and underlined in the wording" {
  var player = player_in_level(1, "wool food ")
  frame = player.look()
  expect frame.text().contains("yes: food") and frame.text().contains("no: not covered")
  expect frame.text().contains("Your policy pays, by “food”.")
  expect frame.runs()[3].filter(run => run.style.underline).map(run => run.text) == ["food"]
  expect screen_after("food{down.repeat(7)}").contains("since none of its words cover this")
}

test "the desk and the sea both show each verdict, with just its deciding words" (chosen: Wording) {
  set_time_limit(120s)
  var player = player_in_level(1)
  player.act(:paste(wording_of(chosen)))
  policy = Policy(wording_of(chosen))
  for case in player.app.desk().sorted_cases() {
    frame = player.look()
    expect tells_ruling(frame.text(), policy, case.loss)
    expect tells_ruling(player.voyage_with(case), policy, case.loss)
    underlined = frame.runs()[3].filter(run => run.style.underline).map(run => run.text)
    expect underlined.join(" ") == policy.quote(policy.deciding_words(case.loss))
    _ = player.press(down)
  }
}

test "each row of the list has its loss, its mark and its last deciding words" (
  chosen: Wording,
  seed: Int,
) {
  set_time_limit(120s)
  policy = Policy(wording_of(chosen))
  var player = player_in_level(12, "luxury peril{season}{erase_line}", new_career(seed))
  player.act(:paste(policy.text))
  expect player.app.desk().game.cases.size == 11 and player.wording() == policy.text
  rows = player.look().runs().filter_map(row => {
    row.first_where(run => run.text.starts_with("✓ ") or run.text.starts_with("✗ "))
  })

  cases = player.app.desk().sorted_cases()
  expect Set.of(cases) == Set.of(player.app.desk().game.cases) and rows.size == cases.size
  for at, case in cases {
    (loss, verdict) = (case.loss, policy.decide(case.loss))
    (tick, color) = if verdict == case.mark { ("✓", tui.Color.green) } else { ("✗", :red) }
    (facts, some(reason)) = on_one_line(rows[at].text).cut(':') else panic("it has no ruling")
    expect rows[at].style.color == color
    expect facts
      == "{tick} {loss.cargo.name} {loss.cause.name} {loss.packing.name} {case.mark.name} "
        + if verdict is :pay { "yes" } else { "no" }

    deciding = policy.quote(policy.deciding_words(loss))
    if reason.strip_prefix("…") is some(last_words) {
      expect deciding.ends_with(" {last_words}")
    } else {
      expect reason.trim() == if deciding.is_empty() { "not covered" } else { deciding[..] }
    }
  }
}

test "each cell of the chart has the wording's verdict, or the firm's mark" (
  chosen: Wording,
  seed: Int,
) {
  set_time_limit(120s)
  policy = Policy(wording_of(chosen))
  var player = player_in_level(12, "luxury peril{season}{erase_line}", new_career(seed))
  player.act(:paste(policy.text))
  expect player.app.desk().game.cases.size == 11 and player.wording() == policy.text
  screen = player.press("=")
  lines = screen.lines()
  for loss in all_losses() {
    mark = player.app.desk().game.cases.first_where(case => case.loss == loss)?.mark
    expect chart_cell(lines, loss) == match (policy.decide(loss), mark) {
      (:pay, none) => '■'
      (:refuse, none) => '·'
      (:pay, some(:pay)) => 'p'
      (:refuse, some(:refuse)) => 'r'
      (:refuse, some(:pay)) => 'P'
      (:pay, some(:refuse)) => 'R'
    }
  }
}

test "the chart shows what the wording pays, and which losses it gets wrong" {
  chart = screen_after("food=")

  // Two aren't cells.
  expect chart.contains("EVERY POSSIBLE LOSS") and chart.count("■") == 120 - 4 + 2
  tea_row = screen_after("=tea fire tins").lines().first_where(line => line.starts_with(" tea    "))
  expect tea_row is some(line)
    and line.words().get(3) is some(block)
    and block.char_list()[2] == '■'
  expect screen_after("food{season}=")
    .lines()
    .any(line => line.starts_with(" silk") and line.count("P") == 3)
  expect screen_after("food==").contains("CARGOES")
}

test "a win shows the chart of all that's paid" {
  expect screen_after("food silk{season}").count("■") == 160 + 1  // One is in the legend.
}
