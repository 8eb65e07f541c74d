// One level in play. Other modules learn its intention only from marks and hints, until it's won.
part game_saving

import random { Rng }
import ./evidence { max_claims_per_season, past_losses_per_verdict }
import ./level { Level }
import ./loss { Loss, all_losses }
import ./policy { Flaw, Policy, Verdict }
import ./saved { SavedGame }
import ./words { Kind, Word }

// A loss on the player's desk, with the firm's mark.
pub data Case { loss: Loss, mark: Verdict }

// Why the fleet can't sail under a wording.
pub type Objection = flawed(Flaw) | too_long | unmended

pub type Outcome = held_back(Objection) | claims(List<Case>) | won

// One word of the intention, as far as the hints have shown it.
pub type Glimpse = shown(Word) | blank(Kind)

pub type Game {
  level: Level,
  rng: Rng,
  pub readonly cases: List<Case>,
  // How many seasons have been sailed.
  pub readonly seasons: Int = 0,
  pub readonly hints: Size = 0,
  // The blank that each hint after the first filled in, as a position among the intention's words.
  pub readonly filled: List<Size> = [],
  pub readonly is_won: Bool = false,
}
  // The firm never changes its mind, and every mark on the desk is what it intends.
  claim every method { @carries_on(old self) }
  claim every case in @cases { case.mark == @level.intention().decide(case.loss) }
  // Each hint after the first has filled in a blank of its own.
  claim @filled.size == max(@hints - 1, 0)
  claim secrets_shown(@level.intention().known_words(), @filled) == @filled.size

// It's the same level, and no mark, hint, season or win has been taken back.
pub spec fn Game.carries_on(self, earlier: Game) -> Bool {
  @has_level_of(earlier)
    and earlier.cases.is_prefix_of(@cases)
    and @hints >= earlier.hints
    and earlier.filled.is_prefix_of(@filled)
    and @seasons >= earlier.seasons
    and (@is_won or not earlier.is_won)
}

pub spec fn Game.has_level_of(self, other: Game) -> Bool { identical(@level, other.level) }

pub spec fn Game.intends(self, loss: Loss) -> Verdict { @level.intention().decide(loss) }

pub spec fn Game.is_won_by(self, policy: Policy) -> Bool {
  policy.flaw() is none
    and policy.word_count() <= @level.allowance
    and every loss: Loss { policy.decide(loss) == @intends(loss) }
}

pub fn Game.new(take level: Level, seed: Int) -> Game {
  // Nothing is worked out from the intention but the opening losses, and the chance that they used.
  claim identical(result, Game { level: old level, rng: result.rng, cases: result.cases })
  claim result.cases.size <= 8 and result.seasons == 0 and result.hints == 0 and not result.is_won

  var rng = random.new(seed)
  losses = evidence.past_losses(level, edit rng)
  cases = marked(losses, level.intention())
  Game { level, rng, cases }
}

// Before a win, fresh opening losses would be a way to sound out the firm.
pub fn Game.replayed(self, seed: Int) -> Game {
  proved require @is_won
  claim result.has_level_of(self)
    and result.seasons == 0
    and result.hints == 0
    and not result.is_won

  Game(copy @level, seed)
}

pub fn marked(losses: [Loss], intention: Policy) -> List<Case> {
  losses.map(loss => Case { loss, mark: intention.decide(loss) })
}

pub fn Game.title(self) -> Str { @level.title }
pub fn Game.brief(self) -> Str { @level.brief }
pub fn Game.advice(self) -> Str { @level.advice }
pub fn Game.allowance(self) -> Size { @level.allowance }

pub fn Game.revealed_intention(self) -> Policy? {
  claim if @is_won { result == @level.intention() } else { result is none }

  if @is_won { @level.intention() } else { none }
}

pub fn Case.is_settled_by(self, policy: Policy) -> Bool { policy.decide(@loss) == @mark }

pub fn Game.objection(self, policy: Policy) -> Objection? {
  // The reason that she's given is a true one.
  claim match result {
    some(:flawed(flaw)) => policy.flaw() == flaw
    some(:too_long) => policy.word_count() > @level.allowance
    some(:unmended) => any case in @cases { policy.decide(case.loss) != case.mark }
    none => true
  }

  if policy.flaw() is some(flaw) { return :flawed(flaw) }
  if policy.word_count() > @level.allowance { return :too_long }
  if not @cases.all(case => case.is_settled_by(policy)) { return :unmended }
  none
}

// Sends the fleet out for a season under this policy, and puts any claims on the desk.
pub fn Game.sail(edit self, policy: Policy) -> Outcome {
  // A readable wording inside the allowance wins just when it decides every loss as the firm does.
  claim (result is :won) == @is_won_by(policy)
  claim @is_won == (old @is_won or result is :won)

  // Nobody sails over the allowance, and being held back costs nothing.
  claim if policy.word_count() > @level.allowance { result is :held_back(_) }
  claim if result is :held_back(_) { identical(self, old self) }

  // A wording sails just when it's readable, and fits the allowance and every mark on the desk.
  claim (result is :held_back(_))
    == (policy.flaw() is not none
      or policy.word_count() > @level.allowance
      or any case in old @cases { policy.decide(case.loss) != case.mark })

  // A season that isn't won brings claims that are new, and that the wording gets wrong.
  claim if result is :claims(claims) {
    claims.size > 0 and every new in claims {
      new.mark == @intends(new.loss)
        and policy.decide(new.loss) != new.mark
        and every case in old @cases { case.loss != new.loss }
    }
  }

  // The claims join the desk, and nothing else does. Nothing ever leaves it.
  claim @cases == if result is :claims(claims) { old @cases + claims } else { old @cases }

  // It tells her no more than that: a few marks, or an objection that doesn't use the intention.
  claim if result is :claims(claims) { claims.size <= 3 }
  claim if result is :held_back(objection) { objection == @objection(policy) }
  claim if result is not :held_back(_) {
    identical(self, Game {
      ..old self,
      rng: @rng,
      cases: @cases,
      seasons: old @seasons + 1,
      is_won: @is_won,
    })
  }

  if @objection(policy) is some(objection) { return :held_back(objection) }

  @seasons += 1
  known = @cases.map(case => case.loss)
  losses = evidence.new_claims(policy, @level.intention(), known, edit @rng)
  if losses.is_empty() {
    @is_won = true
    return :won
  }

  claims = marked(losses, @level.intention())
  @cases += claims
  :claims(claims)
}

// However the game has gone, the player is never at a dead end: the firm's own wording would win.
pub fn can_still_be_won(take game: Game) -> Bool {
  claim result

  intention = copy game.level.intention()
  game.sail(intention) is :won
}

// Fills in the leftmost blank whose word isn't in her wording, or else the leftmost of all.
pub fn Game.take_hint(edit self, wording: Policy) {
  claim identical(self, Game { ..old self, hints: @hints, filled: @filled })
  claim @hints - old @hints == Int(old @hints <= secrets_in(@level.intention().known_words()))
  claim @is_one_hint_on_from(old self, wording)

  if @hints > 0 {
    (intended, got) = (@level.intention().known_words(), wording.known_words())
    leftmost = find_blank(intended, @filled, _ => true) else return
    chosen = find_blank(intended, @filled, word => not got.has(word)) else leftmost
    prove every word in intended { got.has(word) == has_got(wording, word) }
    proof shows_one_more(intended, @filled, chosen)
    @filled.push(chosen)
  }

  @hints += 1
}

// On the line that she sees, a later hint changes just one blank, and isn't spent on a word that
// she's got while any blank hides one that she hasn't.
pub proof fn no_hint_is_wasted(earlier: Game, later: Game, wording: Policy) {
  require later.has_level_of(earlier), later.is_one_hint_on_from(earlier, wording)
  require 0 < earlier.hints < later.hints

  spec before = earlier.glimpses()
  spec after = later.glimpses()
  spec intended = earlier.level.intention().known_words()
  claim later.filled.last() is some(at)
    and before[at] is :blank(_)
    and after[at] == :shown(intended[at])
    and (every other, glimpse in after { other == at or glimpse == before[other] })
    and if has_got(wording, intended[at]) {
      every other, glimpse in before { glimpse is :shown(_) or has_got(wording, intended[other]) }
    }
}

// Returns nothing before the first hint.
pub fn Game.glimpses(self) -> List<Glimpse> {
  // Nothing is given away that she hasn't asked for.
  claim if @hints == 0 {
    result.is_empty()
  } else {
    result.count(glimpse => glimpse is :shown(word) and is_secret(word)) < @hints
  }

  // A hint never lies, and a blank shows its word just when a hint has filled it in.
  claim if @hints > 0 {
    intended = @level.intention().known_words()
    result.size == intended.size
      and every at, glimpse in result { is_hint_of(intended, at, @filled, glimpse) }
  }

  var glimpses = List<Glimpse>()
  if @hints == 0 { return glimpses }
  known = @level.intention().known_words()
  for at, word in known {
    invariant glimpses.size == at
    invariant glimpses.count(glimpse => glimpse is :shown(shown) and is_secret(shown))
      == secrets_shown(known[..at], @filled)

    if blank_kind(word) is some(kind) and not @filled.has(at) {
      glimpses.push(:blank(kind))
    } else {
      glimpses.push(:shown(word))
    }
  }

  glimpses
}

// What the hints show, for claims. The outline is every word that isn't secret.
spec fn is_secret(word: Word) -> Bool {
  word is :term(:cargo(_) | :cause(_) | :packing(_) | :group(_))
}

spec fn secrets_in(intended: [Word]) -> Int { intended.count(word => is_secret(word)) }

// Counts the secret words that are at filled positions.
spec fn secrets_shown(intended: [Word], filled: [Size]) -> Int {
  claim 0 <= result <= secrets_in(intended)
  claim if filled.is_empty() { result == 0 }
  claim (result == secrets_in(intended))
    == every at, word in intended { not is_secret(word) or filled.has(at) }

  last = intended.last() else return 0
  end = intended.size - 1
  secrets_shown(intended[..end], filled) + Int(is_secret(last) and filled.has(end))
}

proof fn shows_one_more(intended: [Word], filled: [Size], at: Size) {
  require not filled.has(at)
  claim secrets_shown(intended, filled + [at])
    == secrets_shown(intended, filled) + Int(at < intended.size and is_secret(intended[at]))

  if not intended.is_empty() { shows_one_more(intended[..intended.size - 1], filled, at) }
}

spec fn has_got(wording: Policy, word: Word) -> Bool {
  any token in wording.tokens { token.word == word }
}

spec fn Game.has_blank_at(self, at: Int) -> Bool {
  @level.intention().known_words().get(at) is some(word) and is_secret(word) and not @filled.has(at)
}

// There's a blank here whose word she hasn't got.
spec fn Game.has_news_at(self, at: Int, wording: Policy) -> Bool {
  @has_blank_at(at) and not has_got(wording, @level.intention().known_words()[at])
}

// The first hint shows only the outline. A later one fills in the leftmost blank whose word she
// hasn't got, or the leftmost blank if she's got them all, and isn't counted if there's none.
pub spec fn Game.is_one_hint_on_from(self, earlier: Game, wording: Policy) -> Bool {
  size = earlier.level.intention().known_words().size
  if earlier.hints == 0 { return @hints == 1 and @filled.is_empty() }
  if every at in 0..size { not earlier.has_blank_at(at) } { return identical(self, earlier) }
  chosen = @filled.last() else return false
  @hints == earlier.hints + 1
    and @filled == earlier.filled + [chosen]
    and if any at in 0..size { earlier.has_news_at(at, wording) } {
      earlier.has_news_at(chosen, wording)
        and every at in 0..chosen { not earlier.has_news_at(at, wording) }
    } else {
      earlier.has_blank_at(chosen) and every at in 0..chosen { not earlier.has_blank_at(at) }
    }
}

spec fn is_hint_of(intended: [Word], at: Int, filled: [Size], glimpse: Glimpse) -> Bool {
  word = intended.get(at) else return false
  if is_secret(word) and not filled.has(at) {
    word is :term(term) and glimpse == :blank(term.kind())
  } else {
    glimpse == :shown(word)
  }
}

// Returns the position of the leftmost blank that isn't filled in, and that hides a wanted word.
fn find_blank(intended: [Word], filled: [Size], is_wanted: fn(Word) -> Bool) -> Size? {
  for at, word in intended {
    if blank_kind(word) is not none and not filled.has(at) and is_wanted(word) { return at }
  }

  none
}

// Returns none for a word that's part of the outline, which is a joiner or `all`.
fn blank_kind(word: Word) -> Kind? {
  if word is :term(term) and term is not :everything { term.kind() } else { none }
}
