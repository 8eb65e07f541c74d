import ./words { vocabulary }

test "the screen lists every word, and what each group stands for" {
  var session = ui.Session.new((80, 24))
  screen = session.render((edit provider) => with ui.View = edit provider { show() }).text()
  for word in vocabulary { expect screen.words().has(word.spelling()) }
  expect screen.contains("fragile china clocks glass")
  expect screen.contains("theft   pirates crew")
}
