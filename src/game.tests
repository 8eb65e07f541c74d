import ./campaign { levels }
import ./helpers { Intention, wording_of }
import ./loss { all_losses }
import ./words { Word }

fn game_of(intention: Str, first_impression: Str, allowance: Size, seed: Int = 1) -> Game {
  level = Level(
    title: "",
    brief: "",
    advice: "",
    intention: Policy(intention),
    first_impression: Policy(first_impression),
    allowance: allowance,
  )

  Game(level, seed)
}

test "in every level the first impression brings claims, and the intention wins" (seed: Int) {
  for level in levels() {
    var game = Game(level, seed)
    expect game.sail(level.first_impression()) is :claims(claims) and claims.size == 3
    expect game.sail(level.first_impression()) == :held_back(:unmended)
    expect game.revealed_intention() is none
    expect game.sail(level.intention()) is :won
    expect game.revealed_intention() == level.intention()
    expect game.seasons == 2 and game.cases.size == 11
  }
}

test "any wording with the same decisions wins" {
  var game = game_of("food except rats", "food", 6)
  wording = each(
    "food unless rats",
    "Tea, sugar, cheese except rats.",
    "all except cloth fragile except rats",
    "all food except rats",
  )
  expect game.sail(Policy(wording)) is :won
}

test "a wording that's wrong about one loss in 360 is caught" {
  var game = game_of("food except tea rats tins", "food", 5)
  loss = Loss { cargo: :tea, cause: :rats, packing: :tins }
  expect game.sail(Policy("food")) == :claims([Case { loss, mark: :refuse }])
  expect game.cases.last()?.mark == :refuse
}

test "a wording that's held back costs no season" {
  var game = game_of("food except rats", "food", 3)
  cases = game.cases
  expect game.sail(Policy("all food except rats")) == :held_back(:too_long)
  expect game.sail(Policy("food except")) == :held_back(:flawed(:nothing_after(1)))
  expect game.sail(Policy("food only")) == :held_back(:flawed(:unknown_word(1)))
  expect game.sail(Policy("")) == :held_back(:unmended)
  expect game.seasons == 0 and game.cases == cases
}

// This player never generalizes, but adds a clause for each loss that she got wrong.
test "patching case by case meets only new claims, and wins in the end" (seed: Int) {
  var game = game_of("tea fire also silk rats except loose", "tea fire", 999, seed)
  var wording = "tea fire", seen = Set.of(game.cases.map(case => case.loss))
  while game.sail(Policy(wording)) is :claims(claims) {
    for case in claims {
      loss = case.loss
      expect not seen.has(loss)
      seen.add(loss)
      joiner = if Policy(wording).decide(loss) is :pay { "except" } else { "also" }
      wording += " {joiner} {loss.cargo.name} {loss.cause.name} {loss.packing.name}"
    }
  }

  expect game.seasons == 3 and game.sail(Policy(wording)) is :won
}

test "whatever is added to a right wording, it wins just if it's still right" (extra: List<Word>) {
  var game = game_of("food except rats", "food", 8)
  policy = Policy("food except rats {wording_of(extra)}")
  is_right = all_losses().all(loss => {
    (policy.decide(loss) is :pay) == (loss.cargo is :tea | :sugar | :cheese and loss.cause != :rats)
  })

  expect (game.sail(policy) is :won) == (is_right and extra.size <= 5 and policy.flaw() is none)
}

test "hints show the outline, then one term at a time, and then run out" {
  var game = game_of("food except rats", "food", 3)
  (food, rats) = (Glimpse.shown(:term(:group(:food))), Glimpse.shown(:term(:cause(:rats))))
  joiner = Glimpse.shown(:joiner(:except))
  expect game.glimpses().is_empty()
  game.take_hint(Policy(""))
  expect game.glimpses() == [:blank(:cargo), joiner, :blank(:cause)]
  game.take_hint(Policy(""))
  expect game.glimpses() == [food, joiner, :blank(:cause)]
  game.take_hint(Policy(""))
  expect game.glimpses() == [food, joiner, rats] and game.hints == game.max_hints()
  game.take_hint(Policy(""))
  expect game.hints == 3
}

// The ticket's rule, on nothing but spellings. `shown` has "?" for each blank.
fn fill_in_by_hand(edit shown: List<Text>, firms: [Text], typed: [Text]) -> Bool {
  for takes_any in [false, true] {
    for at, word in firms {
      if shown[at] == "?" and (takes_any or not typed.any(it => it.lower_ascii() == word)) {
        shown[at] = word
        return true
      }
    }
  }

  false
}

// Each of these takes a word of the firm's, by its position, and types it in some way.
type Typing = whole(u8) | in_capitals(u8) | half(u8) | doubled(u8) | other(Word)

fn Typing.text(self, firms: [Text]) -> Text {
  match self {
    :whole(at) => firms[at % firms.size]
    :in_capitals(at) => firms[at % firms.size].upper_ascii()
    :half(at) => firms[at % firms.size][..2]
    :doubled(at) => firms[at % firms.size].repeat(2)
    :other(word) => word.spelling()
  }
}

test "hints follow a plain model, and pass a save's check, as the wording changes" (
  drawn: Intention,
  repeats_a_word: Bool,
  drafts: [List<Typing>; 8],
) {
  intention = drawn.text() + if repeats_a_word { " also {drawn.first.spelling()}" } else { "" }
  firms = intention.words().map(word => copy word)
  var game = game_of(intention, intention, firms.size), hints = 0
  var shown: List<Text> =
    firms.map(word => if word is "all" | "also" | "except" | "unless" { word } else { "?" })
  for draft in drafts {
    typed = draft.map(typing => typing.text(firms))
    game.take_hint(Policy(typed.join(" ")))
    if hints == 0 or fill_in_by_hand(edit shown, firms, typed) { hints += 1 }
    expect game.hints == hints
    expect shown == game.glimpses().map(glimpse => {
      if glimpse is :shown(word) { copy word.spelling() } else { "?" }
    })

    expect could_be_filled(Policy(intention).known_words(), game.filled)
  }
}
