# The Small Print

The Small Print is a puzzle game for the terminal. You're an underwriter who has to word a cargo
insurance policy in very few words. The firm knows just which losses it means to pay, but won't tell
you its own wording, which is called its intention. You work that out from examples, and each voyage
finds the cases that you failed to consider.

## Building it
The game is written in Stet, so you need `stet` to build it. Run this in the project's top folder:

    stet build

That writes the game to `tmp/main`. Run it in a terminal of at least 80 columns by 24 rows.

## Your first win
This starts a new career and saves nothing. Leave out `--no-save` when you want to keep your play.

    tmp/main --no-save

1. You'll see the list of levels. Press Enter to open the first, The Grocer's Account. Your desk has
   eight past losses, which differ in each career. The four that the firm pays are red, since a
   blank policy pays nothing.
2. Type `food`. Every loss turns green, and the desk says "All 8 right. Press Enter to sail."
3. Press Enter, and watch the voyage for about seven seconds. It ends with "The fleet is home, with
   3 claims for your desk." All three are for silk, which the firm would have paid.
4. Press Enter to go back to your desk, which now says "8 of 11 right".
5. Type a space and `silk`, so that the policy is `food silk`. The desk says "All 11 right."
6. Press Enter, and wait for "The fleet is home, and nobody has found a thing to argue about."
7. Press Enter to see your win. The screen says "Won in 2 seasons, unaided", and shows the firm's
   own wording.

From there, Enter opens the next level. To stop, press Esc and then `q`.

## How to play
A loss is one cargo, lost to one cause, in one kind of packing. Every combination can happen, which
makes 360 possible losses. The firm has marked some past ones to pay or refuse. Type a policy that's
readable, gets them all right and fits the word allowance, and press Enter to sail. Until it does
all three, the fleet stays in port. The fleet comes home with claims that your wording gets wrong,
and you win when there's none to find.

Every level is open from the start, and leaving one keeps its desk as it was. After the twelve
written levels come commissions, which the game makes up. Winning the last one adds another.

An allowance is the length of the firm's own wording, and no word of that can be struck out. None
of the twelve written levels can be won in fewer words. A commission may happen to have a different,
shorter winner, and that's a fair win.

These examples show how a policy is read.

| Wording | Pays for |
|-|-|
| `tea silk` | tea, and silk too, since words of one kind add up |
| `tea fire tins` | only tea that burnt in tins, since different kinds narrow each other |
| `all except rats` | everything but what the rats got |
| `tea fire also wool` | burnt tea, and any wool at all |
| `tea except rats unless tins` | tea, but after rats only if it was in tins |

Each `except` or `also` begins a clause that overrules all before it, and `unless` only cancels the
clause that it's in. Whatever isn't covered is refused. Every word counts toward the allowance,
including `all`, `also`, `except` and `unless`, and capitals don't matter. The screen lists every
word, and reads your policy back in English.

| Key | What it does |
|-|-|
| letters, Left, Right, Backspace | edit the policy |
| Tab | finish a word |
| Up, Down | choose a loss in the list, to see its story and the words that decide it |
| Enter | sail, or skip ahead at sea |
| `=` | switch to a chart of every possible loss, and back |
| `!` | take a hint |
| `?` | show the rules |
| Esc | go to the list of levels, where `q` quits |
| `r` | on the screen of a win, play that level again |

A wording holds at most 200 characters, counted as Unicode code points. A key, a Tab, an undo or a
marked paste that would lengthen it to more than that is refused whole. A longer wording or record
that an earlier version saved opens whole, and the wording can be shortened. A marked paste is one
that the terminal sends as a paste, as most do, and not as separate keys.

## Hints
Hints cost nothing, but your result counts them beside the seasons. The first shows the outline of
the firm's wording. Each later one fills in the leftmost blank whose word you haven't got, or the
leftmost blank if you've got the word of every one. A blank stays filled whatever you type later,
and with no blank left, `!` counts nothing.

You've got a word if that very word is anywhere in the wording on your desk when you press `!`, in
any clause and whatever its capitals, even if the wording is unreadable or too long. A half-typed
word doesn't count, and nor does one that a hint has shown but you haven't typed. A group doesn't
count as its members, nor its members as the group. A word that the firm uses twice is two blanks,
so two hints may give the same word.

## Records and replays
A level's record is the seasons and hints of your first win, and your shortest winning wording, the
earlier one on a tie. The list shows the first win, and then ★ and the length of your shortest if
that's under the allowance.

A replay has the same intention and allowance, new opening losses, a blank wording, season 1 and no
hints. It can only shorten the record's wording, and winning it adds no commission. The level still
counts as won, and opens on the replay until that's won too.

## Saving
Your career is kept in the folder `small-print` under `$XDG_STATE_HOME`, or under `~/.local/state`
if that isn't set. Remove the folder to start a new career. With `--no-save`, the game starts afresh
and reads and writes no save.

An `XDG_STATE_HOME` or `HOME` that isn't an absolute path counts as not set, and that includes one
that's empty or has an unexpanded `~`. A career that an earlier version kept under a relative path
is left where it is, and giving the full path in that variable opens it.

A hint, a season, a win or a replay is saved before you see it. Your wording is saved then too, and
when you leave the desk, press Ctrl-C, send SIGTERM or close the terminal. A kill loses at most your
typing since the last save. Any signal can lose that too, while the terminal takes no output.

The game doesn't start if the save is damaged or unreadable, if another copy has it open, or if
there's nowhere to save. It says why, exits with 1, and leaves the save alone. A full disk that's
reported on syncing a folder may also keep a career from opening, unharmed.

If a save fails during play, every screen says "Not saved" until one succeeds. Stopping tries once
more, and if that fails too, it says so and `q` exits with 1.

Quit before you put a backup back. If the save isn't, byte for byte, what this copy last read or
wrote, the game leaves it alone, and that's a failed save. But it can't notice a swap in the middle
of a save. If just the file is missing, it's written again.

## What's proved
`stet prove` shows that each rule in this section holds for every input. The proofs are about the
game's state, and not about what's drawn, and they don't rule out a panic.

**Wordings**
- The policy that's judged is the text in the editor, and no edit lengthens that past the limit.
- Words are parted just by tabs, commas, full stops, semicolons, and the spaces and line breaks that
  NOTES.md lists. Every word counts, and the known ones make up the clauses in the order typed.
- A wording is readable just when every word is known, and each `also`, `except` or `unless` stands
  between two words that aren't one of those.
- A loss is paid just when some clause pays it and no later one refuses it.
- A loss's deciding words are those of the deciding clause that bear on it, and those of any later
  clause that would have reversed that but for its `unless`.

**Sailing**
- The fleet sails just when the wording is readable, fits the allowance and gets every loss on the
  desk right. Otherwise the game doesn't change, and the objection is a true one.
- It wins just when it also decides every possible loss as the intention does. Any other season
  brings one to three claims that weren't on the desk, and that the wording gets wrong.
- The firm's own wording would always win, given that it's readable and fits the allowance, which is
  checked whenever a level is made.

**The intention and hints**
- An intention never changes, and every mark agrees with it. No mark, hint, season or win is taken
  back, except by a replay.
- Once a level is made, the calls that read its intention are only those that choose and mark the
  opening losses, sail, give hints, show a win, save, and check a save.
- A hint is taken only after `!`, and the fleet sails only after Enter. Each hint and season is
  counted on the open desk.
- Every word in a hint is the firm's word in that place. The first hint shows only the outline, and
  each later one fills in just one blank, chosen as above.

**Records**
- A record's wording wins its level. A later win changes only that, and just when it's shorter.
- A replay keeps the level and the record, and has a blank wording, no seasons and no hints.
- Only the first win of the newest commission adds another, and "next level" opens the next that has
  never been won.

**The code that saves**
- A save holds every level, mark, season, hint, wording, win and record, and the last level opened,
  and restoring it gives back just those. A restored career has only true marks and real wins.
- With saving on, a key that changes any of those but a wording leads to a save or a noted failure.
- The folder is opened only by an absolute path, and with `--no-save` no file is touched.
- Nothing is written until the folder is locked, and the save is restored or found missing. Each
  save then reads first, and writes only if it found nothing, or bytes that it remembers as its own.

## What's only tested
`stet test --scripts` tries these on many inputs, but none of them is proved.
- **Screens.** All that's drawn is only tested, including "Not saved", and so is what each key does.
- **Wordings.** Tests check what each word covers, that the spaces and line breaks are Unicode's,
  and that the deciding words are in order and enough to decide. They check that an edit is refused
  only for its length, and then changes nothing.
- **Levels.** Tests check that no intention has a spare word, and search every shorter wording for a
  winner of a written level. They check that the chosen losses are instructive, that a season's
  claims all differ, and that a replay's losses are drawn afresh.
- **Secrecy.** The proofs would miss a leak by `==`, a public field or the random numbers. So tests
  check that a save shows no words, and that two intentions with the same marks, claims, allowance
  and hints draw the same screens at 80 by 24, for up to six seasons.
- **Saving.** Tests check that saving is on, in the right folder and at the times given above, and
  that play goes on from the restored career. They check that fair and older saves open, and that
  other damage is refused. They check that the game remembers just what it last read or wrote in
  that file, that the lock keeps other copies out, and that a kill or a power cut leaves a whole
  save.
