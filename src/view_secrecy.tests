// Two intentions that have told her the same look the same on every screen.
import random { Rng }
import ./campaign { levels }
import ./game { Game }
import ./helpers { Intention, Wording, level_of, wording_of }
import ./loss { Loss, all_losses }
import ./player { Action, Player, career_of }
import ./policy { Policy }
import ./words { vocabulary }
import /test/keystrokes { down, erase_line, escape, season }

// The wording "food" happens to bring the same claims from both of these.
fn twins() -> (Player, Player) {
  (
    Player(career_of(level_of("food also silk unless crew", "food also silk crew"))),
    Player(career_of(level_of("food also silk unless pirates", "food also silk pirates"))),
  )
}

// These differ in their length, their outline, and how much they pay.
fn strangers() -> (Player, Player) {
  (
    Player(career_of(level_of("food", "all except neglect unless tins"))),
    Player(career_of(level_of("all except neglect unless tins", "food"))),
  )
}

fn Player.has_been_told_as_much(self, other: Player) -> Bool {
  (game, other_game) = (@app.desks[0].game, other.app.desks[0].game)
  game.cases == other_game.cases
    and game.glimpses() == other_game.glimpses()
    and game.hints == other_game.hints
    and not game.is_won
    and not other_game.is_won
}

test "two intentions look the same on every screen, until a hint tells them apart" {
  var (first, second) = twins()
  hints = "!!{erase_line}!food "  // The outline, then "silk", and then "food".
  for keys in ["", "\r", "fo", "\t", down, "=", "?", "\r=", "\r", "\r", "\r", hints, "=", escape] {
    _ = (first.press(keys), second.press(keys))
    expect first.look().runs() == second.look().runs()
  }

  expect first.press("\r=").contains("8 of 11 right") and second.press("\r=").contains("8 of 11")
  expect first.press("!").contains("unless crew") and second.press("!").contains("unless pirates")
}

test "whatever she does, only marks and hints tell two intentions apart" (
  are_twins: Bool,
  actions: List<Action>,
) {
  set_time_limit(120s)
  var (first, second) = if are_twins { twins() } else { strangers() }
  expect first.has_been_told_as_much(second)
  for action in [Action.text(if are_twins { "\rfood " } else { "\r" })] + actions {
    first.act(action)
    second.act(action)
    if not first.has_been_told_as_much(second) { return }
    expect first.look().runs() == second.look().runs()
  }
}

test "any two intentions look the same, until the fleet sails or she takes a hint" (
  one: Intention,
  other: Intention,
  chosen: Wording,
) {
  set_time_limit(120s)
  var first = Player(career_of(level_of(one.text(), other.text())))
  var second = Player(career_of(level_of(other.text(), one.text())))
  for keys in ["", "\r", wording_of(chosen), down, "=", "?", "\r=", escape, "\r", " rubbish\r"] {
    _ = (first.press(keys), second.press(keys))
    expect first.has_been_told_as_much(second)
    expect first.look().runs() == second.look().runs()
  }
}

// Two games that have told her the same, though their intentions differ.
type Pair { first: Player, second: Player }

// Returns the first pair of such games in which these keys happen to bring the same marks.
fn pair_by_luck(one: Str, other: Str, first_impression: Str, allowance: Size, keys: Str) -> Pair {
  for seed in 0..10_000 {
    var first = Player(career_of(level_of(one, first_impression, allowance), seed))
    var second = Player(career_of(level_of(other, first_impression, allowance), seed))
    _ = (first.press(keys), second.press(keys))
    if first.has_been_told_as_much(second) { return Pair { first, second } }
  }

  panic("no seed gives them the same marks")
}

// Presses the keys in both games, and expects the very same screen.
fn Pair.press(edit self, keys: Str) {
  @first.session.send_keys(keys)
  @second.session.send_keys(keys)
  (one, other) = (@first.look(), @second.look())
  expect @first.has_been_told_as_much(@second)
  expect one.runs() == other.runs() and one.cursor == other.cursor
}

// Goes from the desk to the chart, the rules and the list of levels, and back each time.
fn Pair.look_around(edit self) {
  for keys in ["", down, "=", "=", "?", "\r", escape, "\r"] { @press(keys) }
}

test "a hint doesn't show whether the larder's let-out is sealed or wooden" {
  set_time_limit(120s)
  start = "food except neglect"
  var pair = pair_by_luck("{start} unless sealed", "{start} unless wooden", start, 5, "\r")
  pair.press("!")
  expect pair.first.press("").contains("Hint: cargo? except cause? unless packing?")
  pair.look_around()
}

test "a hint that passes over her words doesn't show which of them is where" {
  set_time_limit(120s)
  var pair = Pair {
    first: Player(career_of(level_of("food silk except rats", "food silk"))),
    second: Player(career_of(level_of("silk food except rats", "food silk"))),
  }

  pair.press("\rsilk food!!")
  expect pair.first.hint_after("") == "cargo? cargo? except rats"
  pair.look_around()
}

// Looks around, and then drafts half a word and each intention, in the list and on the chart.
fn Pair.explore(edit self, one: Policy, other: Policy) {
  @look_around()
  for draft in ["c", one.text, other.text] {
    for keys in [draft[..], "=", "= rubbish\r"] { @press(keys) }
    @press(erase_line)
  }
}

// Watches the voyage that has just begun, to its end.
fn Pair.watch(edit self) {
  expect @first.app.screen is :at_sea(_)
  @press("")
  _ = (@first.watch(10), @second.watch(10))
  @press("")
  @press("\r")
}

// Returns a wording that's wrong about just these losses, so that they're the season's claims.
fn wrong_about(losses: [Loss], intention: Policy) -> Text {
  clauses = losses.map(loss => {
    joiner = if intention.decide(loss) is :pay { "except" } else { "also" }
    " {joiner} {loss.cargo.name} {loss.cause.name} {loss.packing.name}"
  })

  intention.text + clauses.join("")
}

// Brings the same claims in both games, however unlike the intentions are. That takes a different
// wording in each, which is erased as she goes ashore.
fn Pair.sail(edit self, one: Policy, other: Policy, edit rng: Rng) {
  known = @first.app.desk().game.cases.map(case => case.loss)
  agreed =
    all_losses().filter(loss => one.decide(loss) == other.decide(loss) and not known.has(loss))
  if agreed.is_empty() { return }
  claims = rng.sample(agreed, min(rng.between(1, 3), agreed.size))
  _ = @first.press("{wrong_about(claims, one)}\r")
  _ = @second.press("{wrong_about(claims, other)}\r")
  @watch()
  @press("\r{erase_line}")
}

fn Pair.would_get_the_same_hint(self) -> Bool {
  var one = copy @first.app.desk().game, other = copy @second.app.desk().game
  one.take_hint(@first.app.desk().policy)
  other.take_hint(@second.app.desk().policy)
  one.glimpses() == other.glimpses()
}

type Step = hint | season

// Takes these steps against both intentions, and compares the screens after each. It leaves out any
// hint that would tell them apart. Returns the game that's left.
fn play_both(one: Policy, other: Policy, steps: [Step], seed: Int) -> Game {
  allowance = 9 + 3 * 4  // This leaves room for the clauses of `wrong_about`.
  var rng = random.new(seed)
  var pair = Pair {
    first: Player(career_of(level_of(one.text, other.text, allowance), seed)),
    second: Player(career_of(level_of(other.text, one.text, allowance), seed)),
  }

  pair.press("\r")
  pair.explore(one, other)
  for step in steps {
    match step {
      :hint => if pair.would_get_the_same_hint() { pair.press("!") } else { continue }
      :season => pair.sail(one, other, edit rng)
    }

    pair.explore(one, other)
  }

  pair.first.app.desk().game
}

// Returns the intention with other terms of the same kinds from this word on, so that the hints
// before those are the same.
fn changed_from(intention: Policy, position: Int, edit rng: Rng) -> Policy {
  var changed = intention.known_words()
  for edit word in changed[position..] {
    :term(term) = word else continue
    others =
      vocabulary.filter(other => other is :term(it) and it != term and it.kind() == term.kind())
    if rng.choice(others) is some(other) { word = other }
  }

  Policy(wording_of(changed))
}

type Steps = List<Step> where it.size <= 5

test "any two intentions look the same after seasons that bring the same claims" (
  one: Intention,
  other: Intention,
  steps: Steps,
  seed: Int,
) {
  set_time_limit(120s)
  _ = play_both(Policy(one.text()), Policy(other.text()), [Step.season] + steps, seed)
}

test "two intentions with one outline look the same after hints and seasons in any order" (
  drawn: Intention,
  steps: Steps,
  seed: Int,
) {
  set_time_limit(120s)
  var rng = random.new(seed)
  one = Policy(drawn.text())
  other = changed_from(one, rng.below(one.word_count()), edit rng)
  expect play_both(one, other, [Step.hint] + steps, seed).hints > 0
}

test "no term of a written level shows before its hint does" {
  set_time_limit(120s)
  var rng = random.new(1), hints = List<Step>()
  one = each(levels()).intention()
  for position, word in one.known_words() {
    if word is :joiner(_) | :term(:everything) { continue }
    hints.push(:hint)
    game = play_both(one, changed_from(one, position, edit rng), hints + [Step.season], 1)
    expect game.hints == hints.size and game.seasons == 1
  }
}

test "no term of a written level shows as the seasons go by" {
  set_time_limit(120s)
  var rng = random.new(1)
  one = each(levels()).intention()
  game = play_both(one, changed_from(one, 0, edit rng), List.filled(4, Step.season), 1)
  expect game.seasons == 4
}

test "no word of the vocabulary shows after a season or a hint" {
  set_time_limit(120s)
  var rng = random.new(1)

  // Burnt tea is paid already, so the last word changes no decision, and so no claim.
  one = Policy("all except rats also tea fire unless {each(vocabulary).spelling()}")
  if one.flaw() is not none { return }
  other = changed_from(one, one.word_count() - 1, edit rng)
  var pair = Pair {
    first: Player(career_of(level_of(one.text, "all"))),
    second: Player(career_of(level_of(other.text, "all"))),
  }

  for keys in [each("\r", "\r!"), "all\r"] { pair.press(keys) }
  pair.watch()
  pair.press("\r")
  pair.look_around()
}

test "a season doesn't show how many more losses the wording gets wrong" {
  set_time_limit(120s)
  (three, four) = ("food also silk fire unless sealed", "food also silk fire unless kegs")
  var pair = pair_by_luck(three, four, "food", 9, "\rfood\r")
  pair.watch()
  pair.press("\r")
  pair.look_around()
}
