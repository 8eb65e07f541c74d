import ./helpers { Intention }

test "hints show the outline, then one term at a time, and then run out" {
  var game = game_of("food except rats", "food", 3)
  (food, rats) = (Glimpse.shown(:term(:group(:food))), Glimpse.shown(:term(:cause(:rats))))
  joiner = Glimpse.shown(:joiner(:except))
  expect game.glimpses().is_empty()
  game.take_hint(Policy(""))
  expect game.glimpses() == [:blank(:cargo), joiner, :blank(:cause)]
  game.take_hint(Policy(""))
  expect game.glimpses() == [food, joiner, :blank(:cause)]
  game.take_hint(Policy(""))
  expect game.glimpses() == [food, joiner, rats] and game.hints == game.max_hints()
  game.take_hint(Policy(""))
  expect game.hints == 3
}

// A plain model of a hint, on nothing but spellings. It fills in the leftmost blank whose word she
// hasn't typed, or else the leftmost of all. `shown` has "?" for each blank. Returns false if
// there's none left.
fn fill_in_by_hand(edit shown: List<Text>, firms: [Text], typed: [Text]) -> Bool {
  for takes_any in [false, true] {
    for at, word in firms {
      if shown[at] == "?" and (takes_any or not typed.any(it => it.lower_ascii() == word)) {
        shown[at] = word
        return true
      }
    }
  }

  false
}

// Each of these takes a word of the firm's, by its position, and types it in some way.
type Typing = whole(u8) | in_capitals(u8) | half(u8) | doubled(u8) | other(Word)

fn Typing.text(self, firms: [Text]) -> Text {
  match self {
    :whole(at) => firms[at % firms.size]
    :in_capitals(at) => firms[at % firms.size].upper_ascii()
    :half(at) => firms[at % firms.size][..2]
    :doubled(at) => firms[at % firms.size].repeat(2)
    :other(word) => word.spelling()
  }
}

test "hints follow a plain model, and pass a save's check, as the wording changes" (
  drawn: Intention,
  repeats_a_word: Bool,
  drafts: [List<Typing>; 8],
) {
  intention = drawn.text() + if repeats_a_word { " also {drawn.first.spelling()}" } else { "" }
  firms = intention.words().map(word => copy word)
  var game = game_of(intention, intention, firms.size), hints = 0
  var shown: List<Text> =
    firms.map(word => if word is "all" | "also" | "except" | "unless" { word } else { "?" })
  for draft in drafts {
    typed = draft.map(typing => typing.text(firms))
    game.take_hint(Policy(typed.join(" ")))
    if hints == 0 or fill_in_by_hand(edit shown, firms, typed) { hints += 1 }
    expect game.hints == hints
    expect shown == game.glimpses().map(glimpse => {
      if glimpse is :shown(word) { copy word.spelling() } else { "?" }
    })

    expect could_be_filled(Policy(intention).known_words(), game.filled)
  }
}
