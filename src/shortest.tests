// Searches every readable wording up to some length for one that decides as an intention does.
import bitset { BitSet }
import ./evidence { differences }
import ./helpers { Intention }
import ./loss { Loss, all_losses }
import ./policy { Policy }
import ./words { Kind, Term, vocabulary }

const losses = all_losses()

// Returns the positions in `losses` of those that pass.
fn losses_where(passes: fn(Loss) -> Bool) -> BitSet {
  var found = BitSet()
  for at, loss in losses {
    if passes(loss) { found.add(at) }
  }

  found
}

// The search names a term by its position in these.
const terms: List<Term> =
  vocabulary.filter_map(word => if word is :term(term) { term } else { none })

const losses_of_term: List<BitSet> = terms.map(term => losses_where(loss => term.fits(loss)))

// Returns one of the shortest wordings that win against the intention, if it's this short.
pub fn shortest_winner(intention: Policy, max_words: Int) -> Text? {
  goal = Goal {
    pay: losses_where(loss => intention.decide(loss) is :pay),
    refuse: losses_where(loss => intention.decide(loss) is :refuse),
  }

  if goal.pay.is_empty() { return "" }
  needs = needed_terms(intention)
  for size in 1..=max_words {
    // A joiner stands between two terms, so more than half of the words are terms.
    for term_count in size / 2 + 1..=size {
      for chosen in choices(term_count, needs) {
        if arrange(chosen, size - term_count, goal, BitSet()) is some(wording) { return wording }
      }
    }
  }

  none
}

// If one loss is paid and another refused, a winner has a term that fits just one of the two.
// Returns those terms, for each such pair that differs in only one thing.
fn needed_terms(intention: Policy) -> List<List<Size>> {
  var needs = Set<List<Size>>()
  refused = losses.filter(loss => intention.decide(loss) is :refuse)
  for paid in losses.filter(loss => intention.decide(loss) is :pay) {
    for other in refused.filter(loss => loss.likeness(paid) == 2) {
      needs.add(every_term.filter(at => terms[at].fits(paid) != terms[at].fits(other)))
    }
  }

  needs.keys().sorted_by(need => need.size)
}

const every_term = List.filled_by(terms.size, at => Size(at))

// Returns each choice of this many terms that has one from every need. A term may be repeated.
fn choices(count: Int, needs: [List<Size>]) -> Set<List<Size>> {
  var found = Set<List<Size>>()
  found.add([])
  for done in 0..count {
    for chosen in replace(edit found, Set()) {
      unmet = needs.filter(need => not need.any(term => chosen.has(term)))
      for term in unmet.first() else every_term {
        if done < count - 1 or unmet.all(need => need.has(term)) {
          found.add((chosen + [term]).sorted())
        }
      }
    }
  }

  found
}

// The losses that the start of a wording has to pay and to refuse. Later clauses decide the rest.
data Goal { pay: BitSet, refuse: BitSet }

// Returns a wording of just these terms and this many joiners that meets the goal, given that its
// last clause has further let-outs that fit `let_off`. It works backward from the last phrase.
fn arrange(chosen: [Size], joiners: Int, goal: Goal, let_off: BitSet) -> Text? {
  if joiners == 0 {
    paid = without(described_by(chosen), let_off)
    return if paid.has_all(goal.pay) and not paid.has_any(goal.refuse) {
      spelled(chosen)
    } else {
      none
    }
  }

  for split in 1..1 << chosen.size {
    var phrase = List<Size>(), rest = List<Size>()
    for at, term in chosen {
      if ((split >> at) & 1) == 1 { phrase.push(term) } else { rest.push(term) }
    }

    if rest.size < joiners { continue }
    var fitting = described_by(phrase)
    decided = without(fitting, let_off)
    if not decided.has_any(goal.refuse) {
      left = Goal { pay: without(goal.pay, decided), refuse: goal.refuse }
      if arrange(rest, joiners - 1, left, BitSet()) is some(start) {
        return "{start} also {spelled(phrase)}"
      }
    }

    if not decided.has_any(goal.pay) {
      left = Goal { pay: goal.pay, refuse: without(goal.refuse, decided) }
      if arrange(rest, joiners - 1, left, BitSet()) is some(start) {
        return "{start} except {spelled(phrase)}"
      }
    }

    fitting.add_all(let_off)
    if arrange(rest, joiners - 1, goal, fitting) is some(start) {
      return "{start} unless {spelled(phrase)}"
    }
  }

  none
}

const every_loss = losses_where(_ => true)

fn described_by(phrase: [Size]) -> BitSet {
  var described = every_loss
  for kind in Kind.all {
    var allowed = BitSet()
    for term in phrase {
      if terms[term].kind() == kind { allowed.add_all(losses_of_term[term]) }
    }

    if not allowed.is_empty() { described.retain_all(allowed) }
  }

  described
}

fn without(take kept: BitSet, dropped: BitSet) -> BitSet {
  kept.remove_all(dropped)
  kept
}

fn spelled(phrase: [Size]) -> Text { phrase.map(term => terms[term].spelling()).join(" ") }

test "the search overlooks no wording, and what it finds is right" (drawn: Intention) {
  set_time_limit(120s)
  intention = Policy(drawn.text())
  found = shortest_winner(intention, intention.word_count()) else panic("it missed the wording")
  winner = Policy(found)
  expect winner.flaw() is none and winner.word_count() <= intention.word_count()
  expect differences(winner, intention).is_empty()
}
