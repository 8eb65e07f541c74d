// One level in play. Other modules learn its intention only from marks and hints, until it's won.
part game_hint_rules, game_hints, game_saving

import random { Rng }
import ./evidence { max_claims_per_season, past_losses_per_verdict }
import ./level { Level }
import ./loss { Loss, all_losses }
import ./policy { Flaw, Policy, Verdict }
import ./saved { SavedGame }
import ./words { Kind, Word }

// A loss on the player's desk, with the firm's mark.
pub data Case { loss: Loss, mark: Verdict }

// Why the fleet can't sail under a wording.
pub type Objection = flawed(Flaw) | too_long | unmended

pub type Outcome = held_back(Objection) | claims(List<Case>) | won

pub type Game {
  level: Level,
  rng: Rng,
  pub readonly cases: List<Case>,
  // How many seasons have been sailed.
  pub readonly seasons: Int = 0,
  pub readonly hints: Size = 0,
  // The blank that each hint after the first filled in, as a position among the intention's words.
  pub readonly filled: List<Size> = [],
  pub readonly is_won: Bool = false,
}
  // The firm never changes its mind, and every mark on the desk is what it intends.
  claim every method { @carries_on(old self) }
  claim every case in @cases { case.mark == @level.intention().decide(case.loss) }
  // Each hint after the first has filled in a blank of its own.
  claim @filled.size == max(@hints - 1, 0)
  claim secrets_shown(@level.intention().known_words(), @filled) == @filled.size

// It's the same level, and no mark, hint, season or win has been taken back.
pub spec fn Game.carries_on(self, earlier: Game) -> Bool {
  @has_level_of(earlier)
    and earlier.cases.is_prefix_of(@cases)
    and @hints >= earlier.hints
    and earlier.filled.is_prefix_of(@filled)
    and @seasons >= earlier.seasons
    and (@is_won or not earlier.is_won)
}

pub spec fn Game.has_level_of(self, other: Game) -> Bool { identical(@level, other.level) }

pub spec fn Game.intends(self, loss: Loss) -> Verdict { @level.intention().decide(loss) }

pub spec fn Game.is_won_by(self, policy: Policy) -> Bool {
  policy.flaw() is none
    and policy.word_count() <= @level.allowance
    and every loss: Loss { policy.decide(loss) == @intends(loss) }
}

pub fn Game.new(take level: Level, seed: Int) -> Game {
  // Nothing is worked out from the intention but the opening losses, and the chance that they used.
  claim identical(result, Game { level: old level, rng: result.rng, cases: result.cases })
  claim result.cases.size <= 8 and result.seasons == 0 and result.hints == 0 and not result.is_won

  var rng = random.new(seed)
  losses = evidence.past_losses(level, edit rng)
  cases = marked(losses, level.intention())
  Game { level, rng, cases }
}

// Before a win, fresh opening losses would be a way to sound out the firm.
pub fn Game.replayed(self, seed: Int) -> Game {
  proved require @is_won
  claim result.has_level_of(self)
    and result.seasons == 0
    and result.hints == 0
    and not result.is_won

  Game(copy @level, seed)
}

pub fn marked(losses: [Loss], intention: Policy) -> List<Case> {
  losses.map(loss => Case { loss, mark: intention.decide(loss) })
}

pub fn Game.title(self) -> Str { @level.title }
pub fn Game.brief(self) -> Str { @level.brief }
pub fn Game.advice(self) -> Str { @level.advice }
pub fn Game.allowance(self) -> Size { @level.allowance }

pub fn Game.revealed_intention(self) -> Policy? {
  claim if @is_won { result == @level.intention() } else { result is none }

  if @is_won { @level.intention() } else { none }
}

pub fn Case.is_settled_by(self, policy: Policy) -> Bool { policy.decide(@loss) == @mark }

pub fn Game.objection(self, policy: Policy) -> Objection? {
  // The reason that she's given is a true one.
  claim match result {
    some(:flawed(flaw)) => policy.flaw() == flaw
    some(:too_long) => policy.word_count() > @level.allowance
    some(:unmended) => any case in @cases { policy.decide(case.loss) != case.mark }
    none => true
  }

  if policy.flaw() is some(flaw) { return :flawed(flaw) }
  if policy.word_count() > @level.allowance { return :too_long }
  if not @cases.all(case => case.is_settled_by(policy)) { return :unmended }
  none
}

// Sends the fleet out for a season under this policy, and puts any claims on the desk.
pub fn Game.sail(edit self, policy: Policy) -> Outcome {
  // A readable wording inside the allowance wins just when it decides every loss as the firm does.
  claim (result is :won) == @is_won_by(policy)
  claim @is_won == (old @is_won or result is :won)

  // Being held back costs nothing.
  claim if result is :held_back(_) { identical(self, old self) }

  // A wording sails just when it's readable, and fits the allowance and every mark on the desk.
  claim (result is :held_back(_))
    == (policy.flaw() is not none
      or policy.word_count() > @level.allowance
      or any case in old @cases { policy.decide(case.loss) != case.mark })

  // A season that isn't won brings claims that are new, and that the wording gets wrong.
  claim if result is :claims(claims) {
    claims.size > 0 and every new in claims {
      new.mark == @intends(new.loss)
        and policy.decide(new.loss) != new.mark
        and every case in old @cases { case.loss != new.loss }
    }
  }

  // The claims join the desk, and nothing else does. Nothing ever leaves it.
  claim @cases == if result is :claims(claims) { old @cases + claims } else { old @cases }

  // It tells her no more than that: a few marks, or an objection that doesn't use the intention.
  claim if result is :claims(claims) { claims.size <= 3 }
  claim if result is :held_back(objection) { objection == @objection(policy) }
  claim if result is not :held_back(_) {
    identical(self, Game {
      ..old self,
      rng: @rng,
      cases: @cases,
      seasons: old @seasons + 1,
      is_won: @is_won,
    })
  }

  if @objection(policy) is some(objection) { return :held_back(objection) }

  @seasons += 1
  known = @cases.map(case => case.loss)
  losses = evidence.new_claims(policy, @level.intention(), known, edit @rng)
  if losses.is_empty() {
    @is_won = true
    return :won
  }

  claims = marked(losses, @level.intention())
  @cases += claims
  :claims(claims)
}

// However the game has gone, the player is never at a dead end: the firm's own wording would win.
// Nothing calls this. It's here just so that its claim is proved.
pub fn can_still_be_won(take game: Game) -> Bool {
  claim result

  intention = copy game.level.intention()
  game.sail(intention) is :won
}
