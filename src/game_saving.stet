// A game as it's saved, and the checks that a save holds only what play could have led to.
part of game

// The save has all of the game but the state of its random numbers.
pub spec fn Game.is_saved_as(self, saved: SavedGame) -> Bool {
  saved.title == @level.title
    and saved.brief == @level.brief
    and saved.advice == @level.advice
    and saved.allowance == @level.allowance
    and saved.intention == @level.intention().text
    and saved.first_impression == @level.first_impression().text
    and saved.cases == @cases
    and saved.seasons == @seasons
    and saved.hints == @hints
    and filled_in(saved, @level.intention().known_words()) == @filled
    and saved.is_won == @is_won
}

pub fn Game.saved(self) -> SavedGame {
  claim @is_saved_as(result)

  SavedGame {
    title: @level.title,
    brief: @level.brief,
    advice: @level.advice,
    allowance: @level.allowance,
    intention: @level.intention().text,
    first_impression: @level.first_impression().text,
    cases: @cases,
    seasons: @seasons,
    hints: @hints,
    is_won: @is_won,
    filled: @filled,
  }
}

// Returns none if play couldn't have led to this game.
pub fn Game.restored(saved: SavedGame, seed: Int) -> Game? {
  claim if result is some(game) { game.is_saved_as(saved) }

  (intention, first_impression) = (Policy(saved.intention), Policy(saved.first_impression))
  if intention.flaw() is not none or first_impression.flaw() is not none { return none }
  if intention.word_count() != saved.allowance { return none }
  if not saved.cases.all(case => case.is_settled_by(intention)) { return none }
  if not has_cases_for_its_seasons(saved) { return none }

  intended = intention.known_words()
  filled = filled_in(saved, intended)
  if filled.size != max(saved.hints - 1, 0) or not could_be_filled(intended, filled) { return none }

  Game {
    level: Level(
      saved.title, saved.brief, saved.advice, intention, first_impression, saved.allowance,
    ),
    rng: random.new(seed),
    cases: saved.cases,
    seasons: saved.seasons,
    hints: saved.hints,
    filled,
    is_won: saved.is_won,
  }
}

// A save that doesn't list its filled blanks is from when hints always took the leftmost.
fn filled_in(saved: SavedGame, intended: [Word]) -> List<Size> {
  if saved.filled is some(filled) { return filled }
  positions = List.filled_by(intended.size, at => Size(at))
  positions.filter(at => blank_kind(intended[at]) is not none).first_items(max(saved.hints - 1, 0))
}

// Each was still a blank when its turn came, and the leftmost that held its word.
fn could_be_filled(intended: [Word], filled: [Size]) -> Bool {
  claim if result { secrets_shown(intended, filled) == filled.size }

  for turn, at in filled {
    // Each turn so far has shown one more word.
    invariant secrets_shown(intended, filled[..turn]) == turn

    shown = intended.get(at) else return false
    if find_blank(intended, filled[..turn], word => word == shown) != at { return false }
    proof shows_one_more(intended, filled[..turn], at)
  }

  true
}

// There's a full opening stack, and then some new claims for each season that wasn't won.
fn has_cases_for_its_seasons(saved: SavedGame) -> Bool {
  opening = 2 * past_losses_per_verdict
  if saved.cases.size < opening or saved.seasons < Int(saved.is_won) { return false }
  (claims, lost_seasons) = (saved.cases.size - opening, saved.seasons - Int(saved.is_won))
  saved.cases[..opening].count(case => case.mark is :pay) == past_losses_per_verdict
    and lost_seasons <= claims <= lost_seasons * max_claims_per_season
    and Set.of(saved.cases.map(case => case.loss)).size == saved.cases.size
}

// This is for checking a save. In play, a wording is judged only by sailing.
pub fn Game.would_be_won_by(self, policy: Policy) -> Bool {
  claim result == @is_won_by(policy)

  policy.flaw() is none
    and policy.word_count() <= @level.allowance
    and all_losses().all(loss => policy.decide(loss) == @level.intention().decide(loss))
}

// The most hints that a saved record can have: one for the outline, and one for each blank.
pub fn Game.max_hints(self) -> Int {
  1 + @level.intention().known_words().count(word => blank_kind(word) is not none)
}
