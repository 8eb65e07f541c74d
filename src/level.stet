// A level is a hidden intention, and a word allowance that it fits.
import ./policy { Policy }

pub data Level {
  title: Text,
  // A line from the firm, which points toward the intention without giving it away.
  brief: Text,
  // What the level teaches, shown while the policy is blank.
  advice: Text,
  intention: Policy,
  // A simpler wording that the past losses also agree with, so that the voyages have something to
  // find.
  first_impression: Policy,
  allowance: Size,
} where intention.flaw() is none and intention.word_count() <= allowance
