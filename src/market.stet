// Makes up levels, for when the campaign has been learned by heart.
import random { Rng }
import ./evidence { differences }
import ./level { Level }
import ./loss { all_losses }
import ./policy { Policy }
import ./words { Group, Joiner, Kind, Term, single_terms }

// An intention that pays or refuses fewer losses than this would be found only by luck.
const min_losses_per_verdict = 30

const clients: List<Text> = [
  "A gentleman who won't give his name",
  "The Bishop's nephew",
  "A retired privateer",
  "The Honourable Muscovy Company",
  "A lady with nineteen ships",
  "A man you met at the coffee house",
]

pub fn commission(number: Int, edit rng: Rng) -> Level {
  claim result.allowance == result.intention().word_count()

  loop {
    phrases = draw_phrases(edit rng)
    intention = Policy(phrases.join(" "))
    first_impression = Policy(phrases[..phrases.size - 2].join(" "))
    if is_worth_playing(intention, first_impression) {
      return Level(
        title: "Commission No. {number}",
        brief: "{pick(clients, edit rng)} wants cover. The partners have views.",
        advice: "This one was made up just now, so don't expect it to be sensible. Win it, and "
          + "there'll be another.",
        intention: intention,
        first_impression: first_impression,
        allowance: intention.word_count(),
      )
    }
  }
}

// Returns three phrases, the last two with their joiners.
fn draw_phrases(edit rng: Rng) -> List<Text> {
  var phrases: List<Text> = [if rng.chance(0.15) { "all" } else { draw_terms(edit rng) }]
  for _ in 0..2 {
    phrases.push("{pick(Joiner.all, edit rng).name} {draw_terms(edit rng)}")
  }

  phrases
}

fn draw_terms(edit rng: Rng) -> Text {
  var terms = List.filled_by(rng.between(1, 2), _ => draw_term(edit rng))
  terms.sort_by(term => Int(term.kind()))
  terms.map(term => term.spelling()).join(" ")
}

fn draw_term(edit rng: Rng) -> Term {
  if rng.chance(0.65) { :group(pick(Group.all, edit rng)) } else { pick(single_terms(), edit rng) }
}

fn pick<T: Copy>(items: [T], edit rng: Rng) -> T { items[rng.below(items.size)] }

// Every word has to matter, and there has to be plenty of each verdict for the opening stack.
fn is_worth_playing(intention: Policy, first_impression: Policy) -> Bool {
  disputed = differences(first_impression, intention)
  agreed = all_losses().filter(loss => not disputed.has(loss))
  paid = agreed.count(loss => intention.decide(loss) is :pay)
  not disputed.is_empty()
    and min(paid, agreed.size - paid) >= min_losses_per_verdict
    and not has_spare_word(intention)
}

fn has_spare_word(intention: Policy) -> Bool {
  positions = List.filled_by(intention.word_count(), position => Size(position))
  positions.any(struck => {
    shorter = Policy(intention.quote(positions.filter(position => position != struck)))
    differences(shorter, intention).is_empty()
  })
}
