# Reviews

## 2027-01-09, at e7dd29f
One small bug, and three things for the owner to decide. I found no panic, wrong decision or wrong
win.

### What I tried
All of it was in the built program, in a real terminal.
- Three careers, each through the twelve levels and eight commissions, against a separate model of
  the rules. They had about 190 seasons and 7,000 rows of losses, with hints, capitals, odd spaces
  and restarts. Every mark, decision, hint, claim and win agreed.
- Replays: `r` twice, a kill at sea, undo after a replay, and a second win.
- Pasted control, combining, wide and invisible characters, and the editor's control keys. Wordings
  of 200,000 words, of 50,000 let-outs and of one 1 MB word each took under a second for a key.
- Windows from 1 by 1 to 200 by 60, a list of losses that scrolls, and long nine-word readings.
- A save that's cut short, zeroed, linked or replaced. A folder that's linked, or moved away and
  back. A second copy, signals, no terminal, and a terminal that's closed, even after Ctrl-Z.

I didn't try a full disk or a power cut. I read the search for shorter winners, and saw no hole in
it, but didn't write a second one.

### Bugs
**1. Some pasted line breaks show as line breaks, but don't part words.**
- Input: open level 1, paste `food`, U+2028 (the line separator) and `silk`, and press Enter. U+2029,
  U+0085, a vertical tab and a form feed do the same.
- The right answer: two words, which sail and win. NOTES.md says that line breaks part words, and the
  desk draws `food` and `silk` on two rows, as it does for a line feed.
- What it did: the meter says "1 of 2 words", nothing is paid, and Enter says "“food?silk” isn't in
  the word list." Two presses of `!` give "Hint: food cargo?", as if she hadn't got `food`.
- An earlier ticket said that line breaks "part words as now, and nothing else does", so the owner
  may mean only a line feed and a carriage return. If so, NOTES.md and the drawing are what's wrong.

### For the owner to decide
1. **A backup that's put back during play is lost without a word.** Start a new career and open level
   1. Copy a `career` file with a win over this one's, and press Esc. The game saves over it, and the
   next run says "0 levels won". A file of junk is written over too. README.md doesn't say to quit
   first.
2. **A hint can be spent on a word that an earlier hint showed,** as NOTES.md says. With a blank
   wording, in a commission of `food except neglect also cotton neglect`, the third and fifth hints
   both give `neglect`, and both count. The second one does say where the word goes.
3. **An invisible character makes a good word unknown, and the screen can't show why.** In level 1,
   paste `food silk` with a zero-width space after `food`, or a byte order mark before it. Enter says
   "“food” isn't in the word list.", beside a list that has `food`. NOTES.md says that such a
   character doesn't part words, but not that the message hides it.
