// Puts policies, losses and results into English.
import ./loss { Cargo, Cause, Loss, Packing }
import ./policy { Phrase, Policy, Verdict }
import ./words { Kind, Term }

// Spells out what a wording means, so that its grammar is never part of the puzzle.
pub fn reading(policy: Policy) -> Text {
  var sentences = List<Text>()
  for clause in policy.clauses {
    if clause.phrase.terms.is_empty() { continue }
    verb = match clause.verdict {
      :pay => if sentences.is_empty() { "Pay for" } else { "Also pay for" }
      :refuse => "But refuse"
    }

    let_outs = clause.let_outs.filter(phrase => not phrase.terms.is_empty())
    conditions = let_outs.map(phrase => " it's {description(phrase, is_let_out: true)}")
    ending = if conditions.is_empty() { "" } else { ", unless{conditions.join(", or")}" }
    sentences.push("{verb} {description(clause.phrase, is_let_out: false)}{ending}.")
  }

  sentences.join(" ")
}

fn description(phrase: Phrase, is_let_out: Bool) -> Text {
  (cargo, cause) = (alternatives(phrase, :cargo), alternatives(phrase, :cause))
  packing = alternatives(phrase, :packing)
  var parts = List<Text>()
  if not cargo.is_empty() { parts.push(cargo) }
  if not cause.is_empty() { parts.push("lost to {cause}") }
  if not packing.is_empty() { parts.push(packing) }
  if parts.is_empty() or (cargo.is_empty() and not is_let_out) { parts.insert(0, "anything") }
  parts.join(" ")
}

fn alternatives(phrase: Phrase, kind: Kind) -> Text {
  phrase.terms
    .filter(placed => placed.term.kind() == kind)
    .map(placed => term_text(placed.term))
    .join(" or ")
}

fn term_text(term: Term) -> Text {
  match term {
    :packing(packing) => stowage(packing)
    :cause(:crew) => "the crew"
    :group(:fragile | :luxury) => "{term.spelling()} goods"
    :group(group) if group.kind is :packing => "in {group.name} packing"
    else => term.spelling()
  }
}

fn stowage(packing: Packing) -> Text {
  if packing is :loose { "stowed loose" } else { "in {packing.name}" }
}

// Says how the policy decides a loss, and by which words. If there's no room for a sentence, the
// words matter more.
pub fn ruling(policy: Policy, loss: Loss, room: Size) -> Text {
  positions = policy.deciding_words(loss)
  if positions.is_empty() {
    return "Your policy refuses, since none of its words cover this."
  }

  verb = if policy.decide(loss) is :pay { "pays" } else { "refuses" }
  sentence = "Your policy {verb}, by “{policy.quote(positions)}”."
  if sentence.char_count() <= room { sentence } else { short_ruling(policy, loss, room) }
}

// Later words overrule earlier ones, so where there's no room for them all, the first are left out.
pub fn short_ruling(policy: Policy, loss: Loss, room: Size) -> Text {
  answer = if policy.decide(loss) is :pay { "yes" } else { "no" }
  positions = policy.deciding_words(loss)
  if positions.is_empty() { return "{answer}: not covered" }

  var count = min(positions.size, room)
  loop {
    gap = if count < positions.size { "…" } else { " " }
    text = "{answer}:{gap}{policy.quote(positions.last_items(count))}"
    if count <= 1 or text.char_count() <= room { return text }
    count -= 1
  }
}

// Shows each character that isn't printable ASCII by its code, since it may be invisible, or look
// just like a letter.
pub fn spelled_out(word: Str) -> Text {
  var shown = ""
  for char in word.chars {
    if char is ' '..='~' {
      shown.push_char(char)
    } else {
      shown.add("<U+{Int(char).hex(4).upper_ascii()}>")
    }
  }

  shown
}

// Says what the firm, whose mark this is, thinks of the policy's decision.
pub table remark(decision: Verdict, mark: Verdict) -> Str {
  :pay    | :refuse => "The firm would have refused. The partners wince, and pay up."
  :refuse | :pay    => "The firm would have paid. A good customer goes elsewhere."
  _       | _       => "The firm agrees."
}

pub fn effort(seasons: Int, hints: Size) -> Text {
  help = if hints == 0 { "unaided" } else { "with {hints.with_noun("hint", "hints")}" }
  "{seasons.with_noun("season", "seasons")}, {help}"
}

const ships: List<Text> = [
  "Patience", "Good Intent", "Dolphin", "Two Sisters", "Prudence", "Lark", "Endeavour", "Hopewell",
  "Merry Widow", "Albatross", "Thrift", "Jolly Tar", "Constant", "Petrel", "Fair Chance", "Minerva",
  "Second Try",
]

// A loss always comes from the same ship.
pub fn ship_name(loss: Loss) -> Str {
  number =
    (Int(loss.cargo) * Cause.all.size + Int(loss.cause)) * Packing.all.size + Int(loss.packing)
  ships[number % ships.size]
}

pub fn story(loss: Loss) -> Text {
  tale = mishap(loss.cause, family(loss.cargo), (Int(loss.cargo) + Int(loss.packing)) % 2)
  "{ship_name(loss)}, {loss.cargo.name} {stowage(loss.packing)}: {tale}"
}

type Family = food | cloth | fragile

table family(cargo: Cargo) -> Family {
  :tea or :sugar or :cheese   => :food
  :silk or :wool or :cotton   => :cloth
  :china or :clocks or :glass => :fragile
}

// Each mishap has two tellings, so that a season's claims don't all read alike.
table mishap(cause: Cause, goods: Family, telling: Int) -> Str {
  :storm   | :food    | 0 => "a gale served it to the Bay of Biscay."
  :storm   | :food    | _ => "a storm washed it over the side, by the ton."
  :storm   | :cloth   | 0 => "a storm spread it over three counties."
  :storm   | :cloth   | _ => "it made a fine spare sail, until the storm."
  :storm   | :fragile | 0 => "a storm rearranged it, quite finely."
  :storm   | :fragile | _ => "a hurricane taught it to fly, briefly."
  :wreck   | :food    | 0 => "wrecked. The crabs have never eaten so well."
  :wreck   | :food    | _ => "the pilot found a new island, with the keel."
  :wreck   | :cloth   | 0 => "wrecked. Cornwall dresses well this year."
  :wreck   | :cloth   | _ => "she sank in sight of the owner's window."
  :wreck   | :fragile | 0 => "wrecked on a rock that was on the chart."
  :wreck   | :fragile | _ => "it lies in nine fathoms, and in good order."
  :fire    | :food    | 0 => "a fire in the hold. It smelled wonderful."
  :fire    | :food    | _ => "lightning struck, and cooked it through."
  :fire    | :cloth   | 0 => "the mate looked for a fire risk, by candle."
  :fire    | :cloth   | _ => "the fire was seen from two countries."
  :fire    | :fragile | 0 => "the cook's fire got out, and went below."
  :fire    | :fragile | _ => "it was the first thing thrown at the fire."
  :leak    | :food    | 0 => "a slow leak made nine tons of cold soup."
  :leak    | :food    | _ => "a leak salted it, rather more than to taste."
  :leak    | :cloth   | 0 => "it stopped a leak, by soaking all of it up."
  :leak    | :cloth   | _ => "after the leak it would only fit a doll."
  :leak    | :fragile | 0 => "a leak left it six weeks under the bilge."
  :leak    | :fragile | _ => "the carpenter meant to see to that leak."
  :rats    | :food    | 0 => "the rats came ashore too stout to run."
  :rats    | :food    | _ => "the ship's cat came to terms with the rats."
  :rats    | :cloth   | 0 => "eleven generations of rats slept in it."
  :rats    | :cloth   | _ => "the rats have turned it all into lace."
  :rats    | :fragile | 0 => "rats gnawed the lashings, and down it came."
  :rats    | :fragile | _ => "the rats held races in it, all the way home."
  :mould   | :food    | 0 => "it arrived in a coat of green mould."
  :mould   | :food    | _ => "the mould on it has interested a botanist."
  :mould   | :cloth   | 0 => "mould added a pattern that nobody ordered."
  :mould   | :cloth   | _ => "the mould could be smelled from the pier."
  :mould   | :fragile | 0 => "mould got in where no cloth can follow."
  :mould   | :fragile | _ => "under the mould, there was more mould."
  :pirates | :food    | 0 => "pirates took it, and asked about biscuits."
  :pirates | :food    | _ => "pirates came for gold, and stayed for lunch."
  :pirates | :cloth   | 0 => "last seen on a very well dressed pirate."
  :pirates | :cloth   | _ => "pirates cut it up for flags."
  :pirates | :fragile | 0 => "pirates took it, with surprising care."
  :pirates | :fragile | _ => "pirates used it for target practice."
  :crew    | :food    | 0 => "the crew know nothing, and aren't hungry."
  :crew    | :food    | _ => "the crew tested it daily, until it was gone."
  :crew    | :cloth   | 0 => "the crew all have new waistcoats."
  :crew    | :cloth   | _ => "the crew traded it for a parrot."
  :crew    | :fragile | 0 => "the crew's mothers each got a nice present."
  :crew    | :fragile | _ => "the crew lost it at cards in Lisbon."
}
