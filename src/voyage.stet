// A season as the player watches it. Its outcome is settled before it starts.
import random { Rng }
import ./game { Case, marked }
import ./loss { all_losses }
import ./policy { Policy }

// A voyage takes this many steps, and has an incident at every `incident_gap` from the first.
pub const length = 100
const first_incident = 5
const incident_gap = 28

pub type Voyage { pub readonly incidents: List<Case>, pub readonly step: Size = 0 }

pub fn Voyage.with_claims(take claims: List<Case>) -> Voyage { Voyage { incidents: claims } }

// A winning season has losses too, which the policy gets right, so a calm sea doesn't give it away.
pub fn Voyage.without_disputes(intention: Policy, edit rng: Rng) -> Voyage {
  claim every case in result.incidents { case.mark == intention.decide(case.loss) }

  paid = all_losses().filter(loss => intention.decide(loss) is :pay)
  refused = all_losses().filter(loss => intention.decide(loss) is :refuse)
  var losses = rng.sample(paid, 2) + rng.sample(refused, 1)
  rng.shuffle(edit losses)
  Voyage { incidents: marked(losses, intention) }
}

pub fn incident_step(number: Size) -> Int { first_incident + number * incident_gap }

pub fn Voyage.incidents_so_far(self) -> [Case] {
  if @step < first_incident { return @incidents[..0] }
  @incidents.first_items((@step - first_incident) / incident_gap + 1)
}

pub fn Voyage.is_over(self) -> Bool { @step >= length }

pub fn Voyage.advance(edit self) {
  if not @is_over() { @step += 1 }
}

pub fn Voyage.finish(edit self) { @step = length }
