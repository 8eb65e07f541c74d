// Puts policies, losses and results into English.
import ./game { Game }
import ./loss { Cargo, Cause, Loss, Packing }
import ./policy { Phrase, Policy }
import ./words { Kind, Term }

// Spells out what a wording means, so that its grammar is never part of the puzzle.
pub fn reading(policy: Policy) -> Text {
  var sentences = List<Text>()
  for clause in policy.clauses {
    if clause.phrase.terms.is_empty() { continue }
    verb = match clause.verdict {
      :pay => if sentences.is_empty() { "Pay for" } else { "Also pay for" }
      :refuse => "But refuse"
    }

    let_outs = clause.let_outs.filter(phrase => not phrase.terms.is_empty())
    conditions = let_outs.map(phrase => " it's {description(phrase, is_let_out: true)}")
    ending = if conditions.is_empty() { "" } else { ", unless{conditions.join(", or")}" }
    sentences.push("{verb} {description(clause.phrase, is_let_out: false)}{ending}.")
  }

  sentences.join(" ")
}

fn description(phrase: Phrase, is_let_out: Bool) -> Text {
  (cargo, cause) = (alternatives(phrase, :cargo), alternatives(phrase, :cause))
  packing = alternatives(phrase, :packing)
  var parts = List<Text>()
  if not cargo.is_empty() { parts.push(cargo) }
  if not cause.is_empty() { parts.push("lost to {cause}") }
  if not packing.is_empty() { parts.push(packing) }
  if parts.is_empty() or (cargo.is_empty() and not is_let_out) { parts.insert(0, "anything") }
  parts.join(" ")
}

fn alternatives(phrase: Phrase, kind: Kind) -> Text {
  phrase.terms
    .filter(placed => placed.term.kind() == kind)
    .map(placed => term_text(placed.term))
    .join(" or ")
}

fn term_text(term: Term) -> Text {
  match term {
    :packing(packing) => stowage(packing)
    :cause(:crew) => "the crew"
    :group(:fragile | :luxury) => "{term.spelling()} goods"
    :group(group) if group.kind is :packing => "in {group.name} packing"
    else => term.spelling()
  }
}

fn stowage(packing: Packing) -> Text {
  if packing is :loose { "stowed loose" } else { "in {packing.name}" }
}

// Says how the policy decides a loss, and by which words.
pub fn ruling(policy: Policy, loss: Loss) -> Text {
  positions = policy.deciding_words(loss)
  if positions.is_empty() {
    return "Your policy refuses, since none of its words cover this."
  }

  verb = if policy.decide(loss) is :pay { "pays" } else { "refuses" }
  "Your policy {verb}, by “{policy.quote(positions)}”."
}

pub fn effort(game: Game) -> Text {
  help = if game.hints == 0 { "unaided" } else { "with {game.hints.with_noun("hint", "hints")}" }
  "{game.seasons.with_noun("season", "seasons")}, {help}"
}

const ships: List<Text> = [
  "Patience", "Good Intent", "Dolphin", "Two Sisters", "Prudence", "Lark", "Endeavour", "Hopewell",
  "Merry Widow", "Albatross", "Thrift", "Jolly Tar", "Constant", "Petrel", "Fair Chance", "Minerva",
  "Second Try",
]

// A loss always comes from the same ship.
pub fn ship_name(loss: Loss) -> Str {
  number =
    (Int(loss.cargo) * Cause.all.size + Int(loss.cause)) * Packing.all.size + Int(loss.packing)
  ships[number % ships.size]
}

pub fn story(loss: Loss) -> Text {
  "{ship_name(loss)}, {loss.cargo.name} {stowage(loss.packing)}: {mishap(loss.cause, loss.cargo)}"
}

table mishap(cause: Cause, cargo: Cargo) -> Str {
  :storm   | :tea or :sugar or :cheese => "a gale served it to the Bay of Biscay."
  :storm   | :silk or :wool or :cotton => "a storm spread it over three counties."
  :storm   | _                         => "a storm rearranged it, quite finely."
  :wreck   | :tea or :sugar or :cheese => "wrecked. The crabs have never eaten so well."
  :wreck   | :silk or :wool or :cotton => "wrecked. Cornwall is dressing well this year."
  :wreck   | _                         => "wrecked on a rock that was on the chart."
  :fire    | :tea or :sugar or :cheese => "a fire in the hold. It smelled wonderful."
  :fire    | :silk or :wool or :cotton => "the mate looked for a fire risk, by candle."
  :fire    | _                         => "the cook's fire got out, and went below."
  :leak    | :tea or :sugar or :cheese => "a slow leak made nine tons of cold soup."
  :leak    | :silk or :wool or :cotton => "it stopped a leak, by soaking all of it up."
  :leak    | _                         => "a leak left it six weeks under the bilge."
  :rats    | :tea or :sugar or :cheese => "the rats came ashore too stout to run."
  :rats    | :silk or :wool or :cotton => "eleven generations of rats slept in it."
  :rats    | _                         => "rats gnawed the lashings, and down it came."
  :mould   | :tea or :sugar or :cheese => "it arrived in a coat of green mould."
  :mould   | :silk or :wool or :cotton => "mould added a pattern that nobody ordered."
  :mould   | _                         => "mould got in where no cloth can follow."
  :pirates | :tea or :sugar or :cheese => "pirates took it, and asked about biscuits."
  :pirates | :silk or :wool or :cotton => "last seen on a very well dressed pirate."
  :pirates | _                         => "pirates took it, with surprising care."
  :crew    | :tea or :sugar or :cheese => "the crew know nothing, and aren't hungry."
  :crew    | :silk or :wool or :cotton => "the crew all have new waistcoats."
  :crew    | _                         => "the crew's mothers each got a nice present."
}
