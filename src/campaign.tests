import ./game { Game, Outcome }
import ./loss { Cargo, Cause, Loss, Packing, all_losses }
import ./policy { Verdict }
import ./shortest { shortest_winner }

fn decide_alike(a: Policy, b: Policy) -> Bool {
  all_losses().all(loss => a.decide(loss) == b.decide(loss))
}

test "each allowance is tight: no word of the intention can be struck out" {
  for level in levels() {
    expect level.intention().word_count() == level.allowance
    for struck in 0..level.allowance {
      kept = List.filled_by(level.allowance, at => Size(at)).filter(at => at != struck)
      expect not decide_alike(Policy(level.intention().quote(kept)), level.intention())
    }
  }
}

test "each first impression is a fair wording, and is wrong" {
  for level in levels() {
    expect level.first_impression().flaw() is none
    expect level.first_impression().word_count() <= level.allowance
    expect not decide_alike(level.first_impression(), level.intention())
  }
}

test "the levels never get shorter, and each brief fits a line" {
  expect levels().map(level => level.allowance).is_sorted()
  for level in levels() { expect level.brief.char_count() <= 78 }
}

fn sail_in(number: Size, wording: Str) -> Outcome {
  var game = Game(levels()[number - 1], 1)
  game.sail(Policy(wording))
}

fn mark_in(number: Size, cargo: Cargo, cause: Cause, packing: Packing) -> Verdict {
  levels()[number - 1].intention().decide(Loss { cargo, cause, packing })
}

test "All Risks can't be won with words to spare" {
  expect sail_in(3, "peril pirates") is not :won
  expect sail_in(3, each("all except fragile peril", "all unless peril fragile")) is :won

  too_long = "food cloth also neglect theft"
  expect decide_alike(Policy(too_long), levels()[2].intention())
  expect sail_in(3, too_long) == :held_back(:too_long)
}

test "The Widow's Fleet can't be won with a word to spare" {
  expect sail_in(11, "sealed also peril theft except luxury crew clocks") is not :won
  expect sail_in(11, "all except water crates flimsy except luxury clocks crew") is :won
}

test mark_in {
  3, :glass, :fire, :crates  => :refuse
  3, :glass, :rats, :crates  => :pay
  3, :tea, :fire, :sacks     => :pay
  11, :wool, :storm, :crates => :refuse
  11, :clocks, :crew, :tins  => :refuse
  11, :wool, :storm, :kegs   => :pay
  11, :wool, :rats, :sacks   => :pay
}

test "no level can be won in fewer words than its allowance" {
  set_time_limit(120s)
  expect levels().filter_map(level => shortest_winner(level.intention(), level.allowance - 1)) == []
}

test "the same search finds a winner for each level, given the whole allowance" {
  set_time_limit(120s)
  for level in levels() {
    var game = Game(level, 1)
    expect shortest_winner(level.intention(), level.allowance) is some(wording)
      and game.sail(Policy(wording)) is :won
  }
}
