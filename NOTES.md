# Notes

## Open questions about the spec
None.

## What must always hold
1. The spoons melt just as I was told: a drop for each warm palm, none for gloves, and none for the
   dead, except on the one pass after the teacup.
2. Nobody lies to me.
3. Exactly one person fits the whole of the evidence, and that person is the dead one.
4. I can always prove who it is in the questions that I'm given, without luck.
5. The dead is never cleared, and whoever is cleared stays cleared. I'm told that I proved it just when
   nobody else could be dead, which is just when the person I name alone is not cleared. I'm told that
   I'm wrong just when I am.
6. A typing mistake, a repeated question or a look at my notes never costs me a question. A refused
   line costs none either, doesn't count as help, and doesn't end the game.
7. Nothing on the screen gives the answer away before I name someone, apart from the evidence. Even
   `why` tells me nothing that I couldn't have worked out from the screen.
8. A line of `why` says "fits" just when some night with that dead person and that wearer agrees with
   all that I've seen and heard, and every reason that I'm given is true.
9. I get exactly as many questions as the host says I may ask.
10. A supper's number gives the same night, the same answers and the same last words, however many
    questions I choose.
11. I never name, suppose dead or question a guest by a line that has someone else's title.

## Other rules that a player would notice
### Starting and stopping
- The game exits with 0 however it ends, including at the end of input. Input that can't be read exits
  with 1, and output that can't be written with 101. A bad option exits with 2, and is named on standard
  error, with nothing on standard output. Any `--questions` but a whole number in its range is one.
- The first line only puts out the lamps, whatever it says, unless it's `quit`. It never counts as help.
- The host gives the allowance in words, in the opening and in `rules`. The prompt counts down from it,
  `hint` goes by the questions that are left, and a guest's gesture alternates with that number.

### The evidence
- The dead can wear the gloves, and the rules say so beforehand.
- The notes fill in routes from what was said, by elimination too, but never from the warmth.
  Whoever speaks of the teacup has said that they took the next spoon.
- In rule 3, the evidence is the spoons together with all that the guests could say.
- Rule 4 is for a player who knows only what's on the screen. No proof depends on knowing how suppers
  are dealt, and a player who wastes questions can still run out.
- Rule 7 allows that "me" and the teacup's holder are better guesses than chance, and that a supper at
  which you're dead may take longer to deal. The owner wants no pause added to hide that. Nor should
  only nights with six suspects be dealt, since the player has the teacup in nine out of ten of those.

### Reading a line
- `name`, `accuse`, `why` and `why not` take one person and nothing more, apart from "the" or that
  person's title. Any other line that begins with one of them is refused, except for `why` alone.
- "Mr" is Orme's title, "Mrs" Ashby's and "Miss" Lovell's, but none of the three names anybody by itself.
  Someone else's title, anywhere in the line, gets the message that a second person would get.
- Unless a question about hands names the gloves or the tea, it's refused if it has a word that may mean
  a spoon: spoon, spoons, ribbon, one, first, next, last, other, it, them, this, that, these, those or
  thing.
- The words that get a question about a color refused are wear, wearing, wore, worn, cradle, cradled,
  cradling, drink, drinking and drank. None of those is a topic by itself.
- Those two refusals, and the one for "who", cover a question to yourself too. All three say "Ask about
  one thing".
- "Hold" is no topic, and beside a color it isn't a second question, though "held" and "holding" are.
  So `ask fenn red and what did she hold` costs one, and is answered about red.
- A question with several faults gets the message for the first of these: it doesn't begin with a
  person, or has a second guest; it has no topic, or two; it has an unknown word; it meets one of the
  three refusals above; it has "or me", which could be "Orme", and gets the message for a second guest.
- A question isn't read by its grammar, so `ask fenn not about red` asks about red. The owner accepts
  that, despite rule 6, a slip that spells another known word can cost a question, even with only three.

### Why, and the endings
- `why` lists each person once, by the answer that cleared them. Only answers that cost a question are
  numbered, and empty rows are left out. People come in the order you, Ashby, Crewe, Fenn, Lovell, Orme.
- `why fenn` has a line for the known wearer of the gloves, or else for everyone whose hands you haven't
  heard about, and clears the person if no line fits. Here and below, "known" means that the notes say
  so, and not that it follows by elimination.
- Each line takes each spoon by itself, over every route that the notes allow. The supposed dead is
  warm if known to have had the teacup just before it. They may be warm or cold if they aren't the
  wearer, and neither their hands nor the teacup's holder is known. Otherwise they're cold.
- The line gives the first of these that applies, with the earliest such spoons: a spoon lost too many
  or too few drops; two spoons need the teacup, as they only come out right with the dead warm; nobody
  could have had the teacup, as still no night fits; it fits, and one spoon needs the teacup; it fits.
- If the supposed dead is known to have had the teacup before red, a line that fits is "fits, with the
  teacup before red.", even where a cold hand on another route would have left the same drops.
- Every ending says before which spoon the teacup was cradled. The `why` in an ending goes by what you
  had heard, and for A LUCKY GUESS it's that of the first other person not cleared.
- An ending without proof lists, last of all, the questions that would have given one. A proof without
  help ends with "You needed no help from Madame Lecoq."
