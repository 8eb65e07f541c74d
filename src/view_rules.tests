// The screen that explains how to play.
import ./player { on_one_line, screen_after }
import ./policy { Policy }

test "the rules fit the screen, and closing them goes back to the wording" {
  expect screen_after("?").contains("Any wording that decides")
    and not screen_after("?").contains("…")
  expect screen_after("fo?{each("?", "\r")}od").contains("Pay for food.")
}

test "a dash costs a word, so the rules don't say that all punctuation is free" {
  expect screen_after("food - silk").contains("3 of 2 words")
  expect not on_one_line(screen_after("?")).contains("punctuation is free")
}

test "the rules name just the marks that are free" {
  rules = screen_after("?")
  for code in u8('!')..=u8('~') {
    mark = Char(code)
    expect rules.contains("“{mark}”") == (Policy("food {mark} silk").word_count() == 2)
  }
}
