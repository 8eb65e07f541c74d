// A level is a hidden intention, and a word allowance that it fits.
import ./hidden { Hidden }
import ./policy { Policy }

// The two wordings are hidden so that main can list all that reads them, even in this file.
pub type Level {
  pub readonly title: Text,
  // A line from the firm, which points toward the intention without giving it away.
  pub readonly brief: Text,
  // What the level teaches, shown while the policy is blank.
  pub readonly advice: Text,
  pub readonly allowance: Size,
  hidden_intention: Hidden<Policy>,
  hidden_first_impression: Hidden<Policy>,
}
  claim @intention().flaw() is none and @intention().word_count() <= @allowance

pub fn Level.new(
  take title: Text,
  take brief: Text,
  take advice: Text,
  take intention: Policy,
  take first_impression: Policy,
  allowance: Size,
) -> Level {
  require intention.flaw() is none, intention.word_count() <= allowance
  claim result.intention() == old intention and result.allowance == allowance

  // No other field is worked out from the two wordings.
  claim identical(result, Level {
    title: old title,
    brief: old brief,
    advice: old advice,
    allowance,
    hidden_intention: result.hidden_intention,
    hidden_first_impression: result.hidden_first_impression,
  })

  Level {
    title,
    brief,
    advice,
    allowance,
    hidden_intention: Hidden.of(intention),
    hidden_first_impression: Hidden.of(first_impression),
  }
}

pub fn Level.intention(self) -> read Policy { @hidden_intention.open() }

// A simpler wording that the past losses also agree with, so that the voyages have something to
// find.
pub fn Level.first_impression(self) -> read Policy { @hidden_first_impression.open() }
