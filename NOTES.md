# Notes

## Open questions about the spec
None.

## Rules that must always hold
1. A claim is decided by what I wrote and nothing else, and I'm shown the words that decided it.
2. The firm never changes its mind during a level: every mark agrees with one hidden intention.
3. Every level can be won, since the hidden intention is itself a wording inside the allowance. None
   of the twelve written levels can be won in fewer words than that allowance.
4. If my wording decides every possible case as the firm would, I win, however I worded it. If it
   differs on even one, I don't.
5. A season that I don't win brings claims that I haven't seen, and my wording got each one wrong.
6. I can't sail, or win, with more words than the allowance.
7. Until I win, the screens tell me about the intention only through the marks, the claims, the
   allowance and the hints that I took, apart from the level's own title, brief and advice. So two
   intentions that have given me the same of those look the same on every screen. Nor does a text
   editor show me an unwon intention in words.
8. Every word that a hint shows is the firm's word in that place. Each hint after the first fills in
   just one blank, and gives me a word that I haven't got if any blank holds one.
9. Which kind of space or line break parts two words never changes the count or a decision. Tabs,
   commas, full stops and semicolons part words too, and nothing else does, not even a dash or a
   zero-width space. The spaces, typed or pasted, are U+0020, U+00A0, U+1680, U+2000 to U+200A,
   U+202F, U+205F and U+3000. The line breaks are U+000A to U+000D, U+0085, U+2028 and U+2029.
10. Stopping and starting, however it happens, never changes an intention or takes back a mark,
    hint, season or win that I've seen, unless the screen said "Not saved".
11. A record never gets worse, and its wording really wins its level.
12. A desk is only ever cleared by `r` on the screen of its win.
13. The game never writes over a save that it couldn't read, that another copy has open, or that has
    changed since it last read or wrote it. An earlier save of its own counts as a change, as does a
    link, a folder or a pipe in the save's place, or another folder in the place of the save's. But
    a save that failed may have reached the disk, so until the next one, both it and the save before
    it count as the game's own. A change is noticed only when there's something to save.
14. Which career opens never depends on the folder that I start from.

## Other rules that a player would notice
**Wording**
- An unknown word, or a joiner with no phrase on one side, keeps the fleet in port. While she types,
  an unknown word or an empty phrase has no effect on any decision.
- The message about an unknown word shows each character of it that isn't printable ASCII by its
  code, in at least four capital hex digits, as in “food<U+200B>”. It's cut at the screen's edge.
- Outside a marked paste, U+000A to U+000D and U+0085 arrive as control keys, and act as those.
  U+0085 then does nothing.
- The notice that a wording holds at most 200 characters takes the place of the line of keys, until
  the wording changes or she presses Enter. The space that Tab adds counts toward that limit.

**Screens**
- Deciding words are never cut off at sea. If their sentence doesn't fit the line, they follow a
  bare `yes:` or `no:`.
- The wording and its English reading share four rows. A wording of up to nine words on one row is
  read back whole, and a longer one takes rows from the reading. To make room for the fourth, an 80
  by 24 window leaves out the loss's story, or the chart's heading.
- The firm's wording is shown in full after a win. A replay's desk doesn't show it, or the record.

**Levels**
- A level opens with four losses to pay and four to refuse. They also fit a simpler, wrong wording.
- A season brings three claims, or all that there are if that's fewer. They show different mistakes
  where they can.
- The losses and the commissions are drawn afresh for each career. The twelve intentions stay the
  same.
- Moving through the list doesn't open a level, so it doesn't change which is chosen in the next
  run.

**Saves**
- Opening a level is saved at once, and showing the rules counts as leaving the desk. Stopping with
  nothing left to save can't fail.
- A save is damaged if its checksum is wrong, or if it holds what play couldn't have led to: an
  intention that's unreadable or isn't the allowance's length, a wrong or repeated mark, too many or
  too few losses for the seasons, more hints than there are, filled blanks that its hints couldn't
  have given, a win or a record that isn't one, or commissions that weren't won in turn.
- A save from before hints went by the wording opens with the blanks that it showed then, which are
  the leftmost.
- A career that's already on a full disk opens, and says "Not saved". A new career on a full disk
  doesn't start, and nor does any career in a folder that can't be written.
- If the save's folder is removed or moved during play, that copy says "Not saved", and doesn't make
  it again.
