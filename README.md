# The Small Print

A terminal game of wording a cargo insurance policy in very few words, and then watching voyages
find the cases that you failed to consider. It has twelve levels, and then makes up more.

    stet build
    tmp/main

It wants a terminal of at least 80 by 24.

## How to play
A loss is one cargo, lost to one cause, in one kind of packing. Every combination can happen, which
makes 360 possible losses. The firm has marked some past ones to pay or refuse. Type a policy that's
readable, gets them all right and fits the word allowance, and press Enter to sail. Until it does
all three, the fleet stays in port. The fleet comes home with claims that your wording gets wrong,
and you win when there's none to find.

Every level is open from the start, and leaving one keeps its desk as it was. After the twelve
written levels come commissions, which the game makes up. Winning the last one adds another.

An allowance is the length of the firm's own wording, and no word of that can be struck out. None
of the twelve written levels can be won in fewer words. A commission may happen to have a different,
shorter winner, and that's a fair win.

To try it, press Enter to open the first level, type `food`, and press Enter again.

| Wording | Pays for |
|-|-|
| `tea silk` | tea, and silk too, since words of one kind add up |
| `tea fire tins` | only tea that burnt in tins, since different kinds narrow each other |
| `all except rats` | everything but what the rats got |
| `tea fire also wool` | burnt tea, and any wool at all |
| `tea except rats unless tins` | tea, but after rats only if it was in tins |

Each `except` or `also` overrules all that comes before it, and `unless` only cancels the clause
that it's in. Whatever isn't covered is refused. Every word counts toward the allowance, including
`all`, `also`, `except` and `unless`, and capitals don't matter. The screen lists every word, and
reads your policy back in English.

| Key | What it does |
|-|-|
| letters, Left, Right, Backspace | edit the policy |
| Tab | finish a word |
| Up, Down | choose a loss in the list, to see its story and the words that decide it |
| Enter | sail, or skip ahead at sea |
| `=` | switch to a chart of every possible loss, and back |
| `!` | take a hint |
| `?` | show the rules |
| Esc | go to the list of levels, where `q` quits |
| `r` | on the screen of a win, play that level again |

A wording holds at most 200 characters, counted as Unicode code points. A key, a Tab, an undo or a
marked paste that would lengthen it to more than that is refused whole. A longer wording or record
that an earlier version saved opens whole, and the wording can be shortened.

## Hints
Hints cost nothing, but your result counts them beside the seasons. The first shows the outline of
the firm's wording. Each later one fills in the leftmost blank whose word you haven't got, or the
leftmost blank if you've got the word of every one. A blank stays filled whatever you type later,
and with no blank left, `!` counts nothing.

You've got a word if that very word is anywhere in the wording on your desk when you press `!`, in
any clause and whatever its capitals, even if the wording is unreadable or too long. A half-typed
word doesn't count, and nor does one that a hint has shown but you haven't typed. A group doesn't
count as its members, nor its members as the group. A word that the firm uses twice is two blanks,
so two hints may give the same word.

## Records and replays
A level's record is the seasons and hints of your first win, and your shortest winning wording, the
earlier one on a tie. The list shows the first win, and then ★ and the length of your shortest if
that's under the allowance.

A replay has the same intention and allowance, new opening losses, a blank wording, season 1 and no
hints. It can only shorten the record's wording, and winning it adds no commission. The level still
counts as won, and opens on the replay until that's won too.

## Saving
Your career is kept in the folder `small-print` under `$XDG_STATE_HOME`, or under `~/.local/state`
if that isn't set. Remove the folder to start a new career. With `--no-save`, the game starts afresh
and reads and writes no save.

An `XDG_STATE_HOME` or `HOME` that isn't an absolute path counts as not set, and that includes one
that's empty or has an unexpanded `~`. A career that an earlier version kept under a relative path
is left where it is, and giving the full path in that variable opens it.

A hint, a season, a win or a replay is saved before you see it. Your wording is saved then too, and
when you leave the desk, press Ctrl-C, send SIGTERM or close the terminal. A kill loses at most your
typing since the last save. Any signal can lose that too, while the terminal takes no output.

The game doesn't start if the save is damaged or unreadable, if another copy has it open, or if
there's nowhere to save. It says why, exits with 1, and leaves the save alone. A full disk that's
reported on syncing a folder may also keep a career from opening, unharmed.

If a save fails during play, every screen says "Not saved" until one succeeds. Stopping tries once
more, and if that fails too, it says so and `q` exits with 1.

Quit before you put a backup back. If the save isn't, byte for byte, what this copy last read or
wrote, the game leaves it alone, and that's a failed save. But it can't notice a swap in the middle
of a save. If just the file is missing, it's written again.

## What's proved
The proofs don't rule out a panic. All that's drawn on the screen is only tested, and so is that
each key does its job, such as editing the wording.

**Reading and deciding**
- The policy that's judged, and that sails, is the text in the editor.
- No edit lengthens a wording to more than 200 characters. That an edit is refused only for that,
  and then changes nothing, is only tested.
- Words are parted just by spaces, tabs, line breaks, commas, full stops and semicolons. That the
  spaces and line breaks are just Unicode's is only tested, on every character.
- Every word counts toward the allowance, and is read as the word in the list with that spelling, if
  there is one. The clauses hold just those known words, in the order that they were typed.
- A wording is readable just when every word is known, and every joiner (`also`, `except` or
  `unless`) stands between two terms, which are all the other words.
- A loss is paid just when some clause pays it and no later one refuses it. What each term covers
  is only tested, for every term and every loss.
- A loss's deciding words are the joiner and the fitting terms of the clause that decides it. If a
  later clause would have reversed that but for an `unless`, the words of both are added. There are
  none just when no clause refuses the loss or offers to pay it. That they're in order, and alone
  would decide the same way, is only tested.

**Sailing and winning**
- The fleet sails just when the wording is readable, is inside the allowance, and is right about
  every loss on the desk. Otherwise nothing in the game changes, and the objection is a true one.
- Sailing wins just when such a wording decides every possible loss as the intention does, which is
  the firm's own wording. The wording that's kept after a win is one that wins.
- A season that isn't won brings one to three claims, and just those join the desk. None was on it
  already, and the wording gets each one wrong. That they differ from one another is only tested.
- There's no dead end: at any point, the firm's own wording would win. This rests on the intention
  being readable and fitting the allowance, which is checked whenever a level is made: at the build
  for the twelve written ones, and at run time for a commission.

**The hidden intention**
- No screen or key changes a level's intention. None takes back a mark, a hint, a season or a win,
  except that `r` on the screen of a win clears that desk.
- Every mark agrees with the intention, on the desk and at sea.
- Once a level is made, its intention is read only to choose and mark up to eight opening losses for
  each attempt, to sail, to give hints, to show it after a win, to save it and to check a save. Only
  those losses, and the random numbers that chose them, are worked out from it when the level opens.
- A hint is taken only after `!`, and the fleet sails only after Enter. Each hint and season is
  counted on the open desk, so no screen can try a wording on the quiet.
- That nothing else gives the intention away is only tested. The compiler checks every call that
  reads it, but wouldn't notice a leak by `==`, by a field that's been made public, or by the random
  numbers that chose the losses. So tests check that the save shows no words, and that two
  intentions with the same marks, claims, allowance and hints draw the same screens at 80 by 24, for
  up to six seasons. A level's title, brief and advice are clues on purpose.

**Hints**
- Every word that a hint shows is the firm's word in that place. Hints show nothing but the outline
  and one more term for each hint after the first, and a filled blank stays filled until a replay.
- Each hint after the first fills in just one blank: the leftmost whose word isn't in the wording on
  the open desk, or the leftmost of all if there's no such blank. So it also tells you that you have
  the words of the blanks that it passed over. With no blank left, nothing is counted.

**Records and replays**
- A record's wording wins its level, even if it came from a save. The first win sets the record. A
  later one changes only the wording, and just when it's shorter.
- A replay keeps the level and the record, and starts with a blank wording, no seasons and no hints.
  That its losses are drawn afresh is only tested.
- Only the first win of the newest commission adds another. "Next level" opens the next that has
  never been won.

**Saving**

These rules are proved of the code that saves and restores. That the program puts it to use is only
tested: that play goes on from the restored career and its wordings, and that saving is switched on.
- A save holds every level, mark, season, hint, wording, win and record, and the last level opened,
  and restoring it gives back just those. That a save from fair play is always accepted is only
  tested. So is that an older save opens with the blanks that its hints had filled.
- In a career that's restored, every mark agrees with its intention, and every win is a real one.
  That the other kinds of damage are refused is only tested.
- When a key changes a mark, a hint, a season, a win, a record or the last level opened, the career
  is saved, or the failure is noted. That this comes before you see the change, and that the screen
  then says "Not saved" if it failed, are only tested.
- That your wording is saved when you leave the desk, or stop in any way, is only tested.
- The save's folder is opened only by an absolute path. Which variable gives it is only tested.
- No save is written until the folder has been locked, and the save has been restored or found to be
  missing. With `--no-save`, no file is touched. That the lock keeps out other copies to the end,
  and that a kill or a power cut leaves a whole save, are only tested.
- Each save reads first, and writes only if it found nothing, or bytes that this copy remembers as
  its own. That it reads the file that it writes, remembers just what it last read or wrote, and
  does write when it may, are only tested.

Also only tested: that no word of an intention can be struck out, that no written level has a
shorter winner (by a search of every shorter wording), and how instructive the chosen losses are.
