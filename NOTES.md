# Notes

## Open questions about the spec
- **What are "all possible cases"?** Taken as every cargo, lost to every cause, in every packing.
  No combination is ruled out, so the player never has to guess which ones can happen.
- **May she sail before the policy is mended?** Taken as no: it has to be readable, inside the
  allowance, and right about every loss on the desk. While she works it may be none of these.
- **Is progress kept between runs?** The spec doesn't ask for it, so nothing is saved, and every
  level is open from the start.

## Rules that must always hold
1. A claim is decided by what I wrote and nothing else, and I'm shown the words that decided it.
2. The firm never changes its mind during a level: every mark agrees with one hidden intention.
3. Every level can be won, since the hidden intention is itself a wording inside the allowance.
4. If my wording decides every possible case as the firm would, I win, however I worded it. If it
   differs on even one, I don't.
5. A season that I don't win brings claims that I haven't seen, and my wording got each one wrong.
6. I can't sail, or win, with more words than the allowance.
