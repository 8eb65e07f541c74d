# Reviews

## 2027-01-09, at e7dd29f
One small bug, and three things for the owner to decide. I found no panic, wrong decision or wrong
win.

### What I tried
All of it was in the built program, in a real terminal.
- Three careers, each through the twelve levels and eight commissions, against a separate model of
  the rules. They had about 190 seasons and 7,000 rows of losses, with hints, capitals, odd spaces
  and restarts. Every mark, decision, hint, claim and win agreed.
- Replays: `r` twice, a kill at sea, undo after a replay, and a second win.
- Pasted control, combining, wide and invisible characters, and the editor's control keys. Wordings
  of 200,000 words, of 50,000 let-outs and of one 1 MB word each took under a second for a key.
- Windows from 1 by 1 to 200 by 60, a list of losses that scrolls, and long nine-word readings.
- A save that's cut short, zeroed, linked or replaced. A folder that's linked, or moved away and
  back. A second copy, signals, no terminal, and a terminal that's closed, even after Ctrl-Z.

I didn't try a full disk or a power cut. I read the search for shorter winners, and saw no hole in
it, but didn't write a second one.

### Bugs
**1. Some pasted line breaks show as line breaks, but don't part words.**
- Input: open level 1, paste `food`, U+2028 (the line separator) and `silk`, and press Enter. U+2029,
  U+0085, a vertical tab and a form feed do the same.
- The right answer: two words, which sail and win. NOTES.md says that line breaks part words, and the
  desk draws `food` and `silk` on two rows, as it does for a line feed.
- What it did: the meter says "1 of 2 words", nothing is paid, and Enter says "“food?silk” isn't in
  the word list." Two presses of `!` give "Hint: food cargo?", as if she hadn't got `food`.
- An earlier ticket said that line breaks "part words as now, and nothing else does", so the owner
  may mean only a line feed and a carriage return. If so, NOTES.md and the drawing are what's wrong.

### For the owner to decide
1. **A backup that's put back during play is lost without a word.** Start a new career and open level
   1. Copy a `career` file with a win over this one's, and press Esc. The game saves over it, and the
   next run says "0 levels won". A file of junk is written over too. README.md doesn't say to quit
   first.
2. **A hint can be spent on a word that an earlier hint showed,** as NOTES.md says. With a blank
   wording, in a commission of `food except neglect also cotton neglect`, the third and fifth hints
   both give `neglect`, and both count. The second one does say where the word goes.
3. **An invisible character makes a good word unknown, and the screen can't show why.** In level 1,
   paste `food silk` with a zero-width space after `food`, or a byte order mark before it. Enter says
   "“food” isn't in the word list.", beside a list that has `food`. NOTES.md says that such a
   character doesn't part words, but not that the message hides it.

## 2027-01-09, a second look, at 0508a36
No new bug, and four more things for the owner to decide. I looked where the review above didn't,
and what it found is still open.

### What I tried
All but the first was in the built program, in a real terminal.
- A second search for shorter winners, which shares no code with the first. No written level has one.
- A full disk, a full quota and a disk error, as errors injected into a save's write, sync and
  rename, and SIGKILL, SIGTERM and SIGHUP at those same points. Also a slow disk and a limit on file
  size. The save always opened afterward, and nothing that had shown without "Not saved" was lost but
  typing.
- A career from the build before the hints ticket, with hints, wins, replays and a commission. All 14
  levels opened to the same screens.
- 1,440 random drafts against a separate model: the English reading, the rows' colors, the underlined
  words and every cell of the chart. All agreed.
- 1,000 commissions in one career, which then opened in 0.06 s. Each had four losses to pay, four to
  refuse and no spare word. 223 had a shorter winner, as README.md allows, and 22 of those were
  shorter by three or four words. From level 1,000 on, the list cuts the number to "10…".
- 9,000 random keys, clicks, wheel turns, pastes, broken bytes and resizes, with no panic.
- Odd values of `XDG_STATE_HOME`, `HOME` and `TERM`, a save that's a pipe, a folder or a dangling
  link, the game piped into itself, and stopping it while the terminal takes no output.

I didn't try a disk that was really full, or a power cut.

### For the owner to decide
1. **A relative `XDG_STATE_HOME` gives each working folder its own career, without a word.** Set it
   to `state`, or to `~/.local/state` with the `~` unexpanded. Win level 1, and start the game from
   another folder. It says "0 levels won", and the win shows only back in the first folder. The XDG
   convention is to ignore a relative path, but neither README.md nor NOTES.md says which is meant.
2. **A long paste that arrives as plain keys ties the game up for minutes.** That's in a terminal that
   doesn't mark pastes. In level 1, `the quick brown fox ` repeated took 19 s for 20 KB, and 99 s for
   50 KB. Ctrl-C waits its turn, which took 135 s after 40 KB of `food `. A marked paste took 3 s for
   16 MB, but 300 s for 17.6 MB. I don't count it as a bug, since a wording has at most nine words.
3. **A signal loses the wording if the terminal has stopped taking output.** Type `food`, stop the
   terminal's output, send SIGTERM, and leave it stopped for 7 s. The next run's wording is blank.
   README.md says so of SIGTERM, though the ticket on saving made no exception, and SIGHUP, SIGINT
   and SIGQUIT do the same. Ctrl-C and closing the terminal both kept the wording.
4. **A full disk can keep a career from opening, if it's a folder's sync that reports it.** With "no
   space" injected there at the start, the game exits 1 with "there's nowhere to save" and "the
   system reported an error", and the career is unharmed. NOTES.md says that it opens, and it does if
   the file's write, sync or rename reports it. I saw this only by injection.
