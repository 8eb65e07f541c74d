// A season at sea, and the claims that it brings home.
import ./campaign { levels }
import ./game { Case }
import ./keystrokes { backspace, down, season }
import ./loss { Cargo, Loss }
import ./player { Player, player_in_level, screen_after }
import ./policy { Verdict }

test "a voyage brings its claims in one at a time, and then waits" {
  var player = Player()
  expect player.press("\rfood\r").count("✗") == 0
  expect player.watch(10).count("✗ The firm would have paid.") == 1
  expect player.watch(30).count("✗ The firm would have paid.") == 2
  home = player.watch(60)
  expect home.count("✗") == 3 and home.contains("with 3 claims for your desk")
  expect player.session.next_timeout() is none
  expect player.press("\r").contains("Season 2")
}

test "a winning voyage has losses that the firm agrees with" {
  home = screen_after("food silk\r\r")
  expect home.count("✓ The firm agrees.") == 3 and home.count("Your policy pays") == 2
  expect home.contains("nobody has found a thing to argue about")
}

test "a wording that pays too much is told that the firm would have refused" {
  var player = Player()
  home = player.press("{down.repeat(6)}\rall except luxury theft\r\r")
  expect home.count("Your policy pays, by “all”.") == 3
  expect home.count("✗ The firm would have refused.") == 3
}

test "the firm's remark at sea follows its mark, whether or not the level is won" {
  var player = Player()
  _ = player.press(each("\rfood", "\rfood silk\r"))
  (cargo, mark, remark) = each(
    (Cargo.tea, Verdict.pay, "✓ The firm agrees."),
    (:tea, :refuse, "✗ The firm would have refused."),
    (:wool, :pay, "✗ The firm would have paid."),
    (:wool, :refuse, "✓ The firm agrees."),
  )
  case = Case { loss: Loss { cargo, cause: :fire, packing: :tins }, mark }
  expect player.voyage_with(case).contains(remark)
}

// Every word of these decides the loss. The second is as long as any that could sail.
test "a long list of deciding words is shown whole at sea" {
  wording = each("fragile neglect except water wooden unless luxury sealed", "fragile ".repeat(9))
  var player = player_in_level(1, wording)
  case = Case { loss: Loss { cargo: :china, cause: :leak, packing: :kegs }, mark: :refuse }
  expect player.voyage_with(case).contains("yes: {wording.trim()}")
  expect levels().all(level => level.allowance <= 9)
}

test "keys at sea don't reach the wording" {
  expect screen_after("food\rxyz\r{backspace}\r").contains("Pay for food.")
}

test "a season's claims join the losses" {
  expect screen_after("food{season}").contains("8 of 11 right")
}
