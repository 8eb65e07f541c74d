import ./game { Game }
import ./loss { all_losses }
import ./shortest { shortest_winner }

fn decide_alike(a: Policy, b: Policy) -> Bool {
  all_losses().all(loss => a.decide(loss) == b.decide(loss))
}

test "each allowance is tight: no word of the intention can be struck out" {
  for level in levels() {
    expect level.intention().word_count() == level.allowance
    for struck in 0..level.allowance {
      kept = List.filled_by(level.allowance, at => Size(at)).filter(at => at != struck)
      expect not decide_alike(Policy(level.intention().quote(kept)), level.intention())
    }
  }
}

test "each first impression is a fair wording, and is wrong" {
  for level in levels() {
    expect level.first_impression().flaw() is none
    expect level.first_impression().word_count() <= level.allowance
    expect not decide_alike(level.first_impression(), level.intention())
  }
}

test "the levels never get shorter, and each brief fits a line" {
  expect levels().map(level => level.allowance).is_sorted()
  for level in levels() { expect level.brief.char_count() <= 78 }
}

fn wins(number: Size, wording: Str) -> Bool {
  var game = Game(levels()[number - 1], 1)
  game.sail(Policy(wording)) is :won
}

test "All Risks can't be won with words to spare" { expect not wins(3, "peril pirates") }

test "The Widow's Fleet can't be won with a word to spare" {
  expect not wins(11, "sealed also peril theft except luxury crew clocks")
}

test "no level can be won in fewer words than its allowance" {
  set_time_limit(120s)
  expect levels().filter_map(level => shortest_winner(level.intention(), level.allowance - 1)) == []
}

test "the same search finds a winner for each level, given the whole allowance" {
  set_time_limit(120s)
  for level in levels() {
    var game = Game(level, 1)
    expect shortest_winner(level.intention(), level.allowance) is some(wording)
      and game.sail(Policy(wording)) is :won
  }
}
