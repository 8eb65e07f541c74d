// The levels that were written by hand, from the easiest to the hardest. Spoilers follow.
import ./level { Level }
import ./policy { Policy }

// To count the levels, the build has to make them. So it's the build that stops at an intention
// that's unreadable or over its allowance, and not the player's game.
const level_count = levels().size
claim level_count == 12

pub fn levels() -> List<Level> {
  [
    Level(
      title: "The Grocer's Account",
      brief: "Mr. Pym sells things to eat. He is said to have a sideline.",
      advice: "Type words from the list until every loss is green. Words of one color add up, so "
        + "“tea wool” pays for tea and for wool.",
      intention: Policy("food silk"),
      first_impression: Policy("food"),
      allowance: 2,
    ),
    Level(
      title: "The Draper's Dread",
      brief: "Mrs. Twill lies awake, thinking of her cloth and of the sea.",
      advice: "Words of different colors narrow each other, so “tea fire” pays only for tea that's "
        + "lost to fire.",
      intention: Policy("cloth water mould"),
      first_impression: Policy("cloth water"),
      allowance: 3,
    ),
    Level(
      title: "All Risks",
      brief: "The brass plate says ALL RISKS. The partners didn't mean it literally.",
      advice: "“except” takes cover away, so “all except fire” pays for every loss but a fire.",
      intention: Policy("all except fragile peril"),
      first_impression: Policy("all except fragile"),
      allowance: 4,
    ),
    Level(
      title: "This Side Up",
      brief: "The firm covers breakables that were packed properly and kept in good hands.",
      advice: "A phrase can name cargo, cause and packing at once, on either side of “except”.",
      intention: Policy("fragile wooden except crew"),
      first_impression: Policy("fragile wooden"),
      allowance: 4,
    ),
    Level(
      title: "The Nabob's Nerves",
      brief: "Sir Lucius fears for his finery. The firm has a fear of its own.",
      advice: "“also” starts fresh cover, so “tea fire also wool” pays for burnt tea, and for any "
        + "wool at all.",
      intention: Policy("luxury theft also fire"),
      first_impression: Policy("luxury theft"),
      allowance: 4,
    ),
    Level(
      title: "The Ship's Larder",
      brief: "The firm won't pay for a badly kept hold, but it respects a tight lid.",
      advice: "“unless” cancels the clause before it, so “wool except fire unless tins” still pays "
        + "for wool that burnt in tins.",
      intention: Policy("food except neglect unless sealed"),
      first_impression: Policy("food except neglect"),
      allowance: 5,
    ),
    Level(
      title: "An Open Invitation",
      brief: "A generous policy, but not for merchants who were asking for it.",
      advice: "You can use “except” more than once. Each one takes away something of its own.",
      intention: Policy("all except luxury theft except loose"),
      first_impression: Policy("all except luxury theft"),
      allowance: 6,
    ),
    Level(
      title: "Acts of God",
      brief: "The partners forgive a catastrophe. They have opinions about packing.",
      advice: "A let-out can be about cargo or cause as well as packing.",
      intention: Policy("peril pirates except flimsy unless cloth"),
      first_impression: Policy("peril except flimsy"),
      allowance: 6,
    ),
    Level(
      title: "The Barbary Run",
      brief: "Wet goods, spoiled dinners and corsairs. The order of clauses matters.",
      advice: "The last clause that applies wins, so “except” doesn't reach an “also” that comes "
        + "after it.",
      intention: Policy("water except food unless tins also pirates"),
      first_impression: Policy("water except food"),
      allowance: 7,
    ),
    Level(
      title: "The Cooper's Cousin",
      brief: "One partner is in the timber trade, and another has married money.",
      advice: "If you're a word over, look for a group that does the work of two.",
      intention: Policy("wooden except fire also luxury theft except cheese"),
      first_impression: Policy("wooden except fire"),
      allowance: 8,
    ),
    Level(
      title: "The Widow's Fleet",
      brief: "She insures nearly everything, and trusts nobody with the best of it.",
      advice: "When most losses are paid, start from “all” and study the refusals.",
      intention: Policy("all except water unless sealed except luxury clocks crew"),
      first_impression: Policy("all except water"),
      allowance: 9,
    ),
    Level(
      title: "The Senior Partner",
      brief: "Old Mr. Small drafted this one himself. Then he lost the draft.",
      advice: "You know all the tricks now. So does he.",
      intention: Policy("luxury peril also food sealed except water unless wooden"),
      first_impression: Policy("luxury peril"),
      allowance: 9,
    ),
  ]
}
