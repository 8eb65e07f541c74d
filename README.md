# The Small Print

A terminal game of wording a cargo insurance policy in very few words, and then watching voyages
find the cases that you failed to consider. It has twelve levels, and then makes up more.

    stet build
    tmp/main

It wants a terminal of at least 80 by 24.

## How to play
The firm has marked some past losses as ones to pay or refuse. Type a policy that gets them all
right inside the word allowance, and press Enter to sail. The fleet comes home with claims that your
wording gets wrong. You win when there's none to find among all 360 possible losses.

To try it, press Enter to open the first level, type `food`, and press Enter again.

| Wording | Pays for |
|-|-|
| `tea silk` | tea, and silk too, since words of one kind add up |
| `tea fire tins` | only tea that burnt in tins, since different kinds narrow each other |
| `all except rats` | everything but what the rats got |
| `tea fire also wool` | burnt tea, and any wool at all |
| `tea except rats unless tins` | tea, but after rats only if it was in tins |

Each `except` or `also` overrules all that comes before it, and `unless` only cancels the clause
that it's in. Whatever isn't covered is refused. The screen lists every word, and reads your policy
back in English.

| Key | What it does |
|-|-|
| letters, Left, Right, Backspace | edit the policy |
| Tab | finish a word |
| Up, Down | choose a loss, to see its story and the words that decide it |
| Enter | sail, or skip ahead at sea |
| `=` | switch to a chart of every possible loss, and back |
| `!` | take a hint |
| `?` | show the rules |
| Esc | go to the list of levels, where `q` quits |

## What's proved
- A loss is paid just when some clause of the policy pays it and no later one refuses it. Splitting
  the text into clauses, what each word covers, and naming the deciding words are only tested.
- The hidden intention never changes during a level, and every mark on the desk agrees with it.
- Sailing wins just when the wording is readable, is inside the allowance, and decides every
  possible loss as the intention does. What counts as readable, and as a word, is only tested.
- A wording that's over the allowance never sails, and being held back changes nothing in the game.
  A readable one that's inside it, and is right about every loss on the desk, always sails.
- A season that isn't won brings at least one claim. Each is new, the wording gets it wrong, and it
  joins the desk.
- There's no dead end: at any point, the firm's own wording would win.

That the intention is readable and fits the allowance is checked whenever a level is made. The
screens, the keys, the hints and how instructive the chosen losses are, are only tested.
