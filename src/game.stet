// One level in play. Only this module sees the level's intention, until the level is won.
import random { Rng }
import ./evidence
import ./level { Level }
import ./loss { Loss }
import ./policy { Flaw, Policy, Verdict }

// A loss on the player's desk, with the firm's mark. A past loss has season 0.
pub data Case { loss: Loss, mark: Verdict, season: Int }

// Why the fleet can't sail under a wording.
pub type Objection = flawed(Flaw) | too_long | unmended

pub type Outcome = held_back(Objection) | claims(List<Loss>) | won

pub type Game {
  level: Level,
  rng: Rng,
  pub readonly cases: List<Case>,
  // How many seasons have been sailed.
  pub readonly seasons: Int = 0,
  pub readonly is_won: Bool = false,
}

pub fn Game.new(take level: Level, seed: Int) -> Game {
  var rng = random.new(seed)
  losses = evidence.past_losses(level, edit rng)
  cases = losses.map(loss => Case { loss, mark: level.intention.decide(loss), season: 0 })
  Game { level, rng, cases }
}

pub fn Game.title(self) -> Str { @level.title }
pub fn Game.brief(self) -> Str { @level.brief }
pub fn Game.advice(self) -> Str { @level.advice }
pub fn Game.allowance(self) -> Size { @level.allowance }

pub fn Game.revealed_intention(self) -> Policy? {
  if @is_won { @level.intention } else { none }
}

pub fn Case.is_settled_by(self, policy: Policy) -> Bool { policy.decide(@loss) == @mark }

pub fn Game.objection(self, policy: Policy) -> Objection? {
  if policy.flaw() is some(flaw) { return :flawed(flaw) }
  if policy.word_count() > @level.allowance { return :too_long }
  if not @cases.all(case => case.is_settled_by(policy)) { return :unmended }
  none
}

// Sends the fleet out for a season under this policy, and puts any claims on the desk.
pub fn Game.sail(edit self, policy: Policy) -> Outcome {
  if @objection(policy) is some(objection) { return :held_back(objection) }

  @seasons += 1
  known = @cases.map(case => case.loss)
  claims = evidence.new_claims(policy, @level.intention, known, edit @rng)
  if claims.is_empty() {
    @is_won = true
    return :won
  }

  for loss in claims {
    @cases.push(Case { loss, mark: @level.intention.decide(loss), season: @seasons })
  }

  :claims(claims)
}
