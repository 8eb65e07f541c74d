// Two intentions that have told her the same look the same on every screen.
import random { Rng }
import ./campaign { levels }
import ./game { Game }
import ./helpers { Intention, Wording, level_of, wording_of }
import ./keystrokes { down, erase_line, escape, season }
import ./level { Level }
import ./loss { Loss, all_losses }
import ./player { Action, Player, career_of }
import ./policy { Policy }
import ./words { vocabulary }

// Two games whose intentions differ, played side by side.
type Pair { first: Player, second: Player }

fn Pair.new(one: Level, other: Level, seed: Int = 1) -> Pair {
  Pair { first: Player(career_of(one, seed)), second: Player(career_of(other, seed)) }
}

// Each intention is the other's first impression, so the two open with the same losses.
fn opposites(one: Str, other: Str, allowance: Size = 9, seed: Int = 1) -> Pair {
  Pair(level_of(one, other, allowance), level_of(other, one, allowance), seed)
}

// The wording "food" happens to bring the same claims from both of these.
fn twins() -> Pair {
  Pair(
    level_of("food also silk unless crew", "food also silk crew"),
    level_of("food also silk unless pirates", "food also silk pirates"),
  )
}

// These differ in their length, their outline, and how much they pay.
fn strangers() -> Pair { opposites("food", "all except neglect unless tins") }

// Returns the first pair in which these keys happen to bring the same marks.
fn pair_by_luck(one: Str, other: Str, first_impression: Str, allowance: Size, keys: Str) -> Pair {
  for seed in 0..10_000 {
    var pair = Pair(
      level_of(one, first_impression, allowance),
      level_of(other, first_impression, allowance),
      seed,
    )
    _ = (pair.first.press(keys), pair.second.press(keys))
    if pair.has_told_her_the_same() { return pair }
  }

  panic("no seed gives them the same marks")
}

fn Pair.has_told_her_the_same(self) -> Bool {
  (one, other) = (@first.app.desks[0].game, @second.app.desks[0].game)
  one.cases == other.cases
    and one.glimpses() == other.glimpses()
    and one.hints == other.hints
    and not one.is_won
    and not other.is_won
}

fn Pair.expect_the_same_screen(edit self) {
  (one, other) = (@first.look(), @second.look())
  expect @has_told_her_the_same()
  expect one.runs() == other.runs() and one.cursor == other.cursor
}

// Presses the keys in both games, and expects the very same screen.
fn Pair.press(edit self, keys: Str) {
  @first.session.send_keys(keys)
  @second.session.send_keys(keys)
  @expect_the_same_screen()
}

// Goes from the desk to the chart, the rules and the list of levels, and back each time.
fn Pair.look_around(edit self) {
  for keys in ["", down, "=", "=", "?", "\r", escape, "\r"] { @press(keys) }
}

// Looks around, and then drafts half a word and each intention, in the list and on the chart.
fn Pair.explore(edit self, one: Policy, other: Policy) {
  @look_around()
  for draft in ["c", one.text, other.text] {
    for keys in [draft[..], "=", "= rubbish\r"] { @press(keys) }
    @press(erase_line)
  }
}

// Watches the voyage that has just begun, to its end.
fn Pair.watch(edit self) {
  expect @first.app.screen is :at_sea(_)
  @press("")
  _ = (@first.watch(10), @second.watch(10))
  @press("")
  @press("\r")
}

// Returns a wording that's wrong about just these losses, so that they're the season's claims.
fn wrong_about(losses: [Loss], intention: Policy) -> Text {
  clauses = losses.map(loss => {
    joiner = if intention.decide(loss) is :pay { "except" } else { "also" }
    " {joiner} {loss.cargo.name} {loss.cause.name} {loss.packing.name}"
  })

  intention.text + clauses.join("")
}

// Brings the same claims in both games, however unlike the intentions are. That takes a different
// wording in each, which is erased as she goes ashore.
fn Pair.sail(edit self, one: Policy, other: Policy, edit rng: Rng) {
  known = @first.app.desk().game.cases.map(case => case.loss)
  agreed =
    all_losses().filter(loss => one.decide(loss) == other.decide(loss) and not known.has(loss))
  if agreed.is_empty() { return }
  claims = rng.sample(agreed, min(rng.between(1, 3), agreed.size))
  _ = @first.press("{wrong_about(claims, one)}\r")
  _ = @second.press("{wrong_about(claims, other)}\r")
  @watch()
  @press("\r{erase_line}")
}

fn Pair.would_get_the_same_hint(self) -> Bool {
  var one = copy @first.app.desk().game, other = copy @second.app.desk().game
  one.take_hint(@first.app.desk().policy)
  other.take_hint(@second.app.desk().policy)
  one.glimpses() == other.glimpses()
}

type Step = hint | season

type Steps = List<Step> where it.size <= 5

// Takes these steps against both intentions, and compares the screens after each. It leaves out any
// hint that would tell them apart. Returns the game that's left.
fn play_both(one: Policy, other: Policy, steps: [Step], seed: Int) -> Game {
  allowance = 9 + 3 * 4  // This leaves room for the clauses of `wrong_about`.
  var rng = random.new(seed)
  var pair = opposites(one.text, other.text, allowance, seed)
  pair.press("\r")
  pair.explore(one, other)
  for step in steps {
    match step {
      :hint => if pair.would_get_the_same_hint() { pair.press("!") } else { continue }
      :season => pair.sail(one, other, edit rng)
    }

    pair.explore(one, other)
  }

  pair.first.app.desk().game
}

// Returns the intention with other terms of the same kinds from this word on, so that the hints
// before those are the same.
fn changed_from(intention: Policy, position: Int, edit rng: Rng) -> Policy {
  var changed = intention.known_words()
  for edit word in changed[position..] {
    :term(term) = word else continue
    others =
      vocabulary.filter(other => other is :term(it) and it != term and it.kind() == term.kind())
    if rng.choice(others) is some(other) { word = other }
  }

  Policy(wording_of(changed))
}

test "two intentions look the same on every screen, until a hint tells them apart" {
  var pair = twins()
  hints = "!!{erase_line}!food "  // The outline, then "silk", and then "food".
  for keys in ["", "\r", "fo", "\t", down, "=", "?", "\r=", "\r", "\r", "\r", hints, "=", escape] {
    pair.press(keys)
  }

  pair.press("\r=")
  expect pair.first.press("").contains("8 of 11 right")
  expect pair.first.press("!").contains("unless crew")
  expect pair.second.press("!").contains("unless pirates")
}

test "whatever she does, only marks and hints tell two intentions apart" (
  are_twins: Bool,
  actions: List<Action>,
) {
  set_time_limit(120s)
  var pair = if are_twins { twins() } else { strangers() }
  expect pair.has_told_her_the_same()
  for action in [Action.text(if are_twins { "\rfood " } else { "\r" })] + actions {
    pair.first.act(action)
    pair.second.act(action)
    if not pair.has_told_her_the_same() { return }
    pair.expect_the_same_screen()
  }
}

test "any two intentions look the same, until the fleet sails or she takes a hint" (
  one: Intention,
  other: Intention,
  chosen: Wording,
) {
  set_time_limit(120s)
  var pair = opposites(one.text(), other.text())
  for keys in ["", "\r", wording_of(chosen), down, "=", "?", "\r=", escape, "\r", " rubbish\r"] {
    pair.press(keys)
  }
}

test "a hint doesn't show whether the larder's let-out is sealed or wooden" {
  set_time_limit(120s)
  start = "food except neglect"
  var pair = pair_by_luck("{start} unless sealed", "{start} unless wooden", start, 5, "\r")
  pair.press("!")
  expect pair.first.press("").contains("Hint: cargo? except cause? unless packing?")
  pair.look_around()
}

test "a hint that passes over her words doesn't show which of them is where" {
  set_time_limit(120s)
  var pair = Pair(
    level_of("food silk except rats", "food silk"),
    level_of("silk food except rats", "food silk"),
  )
  pair.press("\rsilk food!!")
  expect pair.first.hint_after("") == "cargo? cargo? except rats"
  pair.look_around()
}

test "any two intentions look the same after seasons that bring the same claims" (
  one: Intention,
  other: Intention,
  steps: Steps,
  seed: Int,
) {
  set_time_limit(120s)
  _ = play_both(Policy(one.text()), Policy(other.text()), [Step.season] + steps, seed)
}

test "two intentions with one outline look the same after hints and seasons in any order" (
  drawn: Intention,
  steps: Steps,
  seed: Int,
) {
  set_time_limit(120s)
  var rng = random.new(seed)
  one = Policy(drawn.text())
  other = changed_from(one, rng.below(one.word_count()), edit rng)
  expect play_both(one, other, [Step.hint] + steps, seed).hints > 0
}

test "no term of a written level shows before its hint does" {
  set_time_limit(120s)
  var rng = random.new(1), hints = List<Step>()
  one = each(levels()).intention()
  for position, word in one.known_words() {
    if word is :joiner(_) | :term(:everything) { continue }
    hints.push(:hint)
    game = play_both(one, changed_from(one, position, edit rng), hints + [Step.season], 1)
    expect game.hints == hints.size and game.seasons == 1
  }
}

test "no term of a written level shows as the seasons go by" {
  set_time_limit(120s)
  var rng = random.new(1)
  one = each(levels()).intention()
  game = play_both(one, changed_from(one, 0, edit rng), List.filled(4, Step.season), 1)
  expect game.seasons == 4
}

test "no word of the vocabulary shows after a season or a hint" {
  set_time_limit(120s)
  var rng = random.new(1)

  // Burnt tea is paid already, so the last word changes no decision, and so no claim.
  one = Policy("all except rats also tea fire unless {each(vocabulary).spelling()}")
  if one.flaw() is not none { return }
  other = changed_from(one, one.word_count() - 1, edit rng)
  var pair = Pair(level_of(one.text, "all"), level_of(other.text, "all"))
  for keys in [each("\r", "\r!"), "all\r"] { pair.press(keys) }
  pair.watch()
  pair.press("\r")
  pair.look_around()
}

test "a season doesn't show how many more losses the wording gets wrong" {
  set_time_limit(120s)
  (three, four) = ("food also silk fire unless sealed", "food also silk fire unless kegs")
  var pair = pair_by_luck(three, four, "food", 9, "\rfood\r")
  pair.watch()
  pair.press("\r")
  pair.look_around()
}
