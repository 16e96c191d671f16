# The Coldest Hand

A terminal mystery. One of the six people at Madame Lecoq's table has died without noticing, and it
may be you. Five gallium spoons have gone from hand to hand in the dark, losing a drop in each warm
palm. Look at what's left of them, ask up to four questions, and name the dead. Mind the gloves, and
the teacup. The host explains the rules before the lamps go out.

    stet build
    tmp/main                  # a new supper each time
    tmp/main --supper 12      # the same supper again, by the number in its title
    tmp/main --color off      # or always; by default, a terminal gets color unless NO_COLOR is set

It needs a UTF-8 terminal of 80 columns. Press Enter to begin, and then type:

| Command | What it does |
|-|-|
| `ask fenn red` | Asks whether Dr Fenn had the red spoon, who gave it to her, and who took it |
| `ask fenn hands` | Asks whether she wore the gloves or cradled the teacup, and before which spoon |
| `name fenn`, `name me` | Ends the game: proved, a lucky guess, or wrong |
| `look`, `notes`, `rules`, `hint`, `help`, `quit` | These cost nothing |

## What's proved
- A spoon loses a drop for each warm palm, and none for gloves or for the dead, except on the dead's
  one pass after the teacup.
- Every answer is true, and is the same whoever is dead. What you've seen and heard never rules out
  what really happened.
- Every supper can be solved without luck in three of your four questions: there's a way of asking
  that leaves exactly one person who could be dead, whatever the answers are. Each supper is checked
  for this as it's dealt, by a search that's proved to overlook no explanation of the evidence.
- The verdict is "proved" just when nobody else could be dead, and "wrong" just when you named
  someone living.
- A new question costs one, and a repeated one costs nothing.
- A question that's hinted at keeps a proof within reach, whatever its answer.

## What's only tested
- That dealing finishes (in well under a second, in hundreds of trials), and that anyone may be dead.
- That the host has a hint whenever a proof is still certain.
- Reading your commands, that mistakes cost nothing, and all of the words, notes and pictures.
- That the rules in the proofs are the ones that the host explains. test/detective.py has its own
  copy of them, and solves the built game from the screen alone.

The real night is private to src/game.stet until you name someone, so the notes and hints are made
from the evidence alone.
