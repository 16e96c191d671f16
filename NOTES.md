# Notes

## Open questions about the spec
None.

## What must always hold
1. The spoons melt just as I was told: a drop for each warm palm, none for gloves, and none for the
   dead, except on the one pass after the teacup.
2. Nobody lies to me.
3. Exactly one person fits the whole of the evidence, and that person is the dead one.
4. I can always prove who it is in the questions that I'm given, without luck.
5. The dead is never cleared, and whoever is cleared stays cleared. I'm told that I proved it just when
   nobody else could be dead, which is just when the person I name alone is not cleared. I'm told that
   I'm wrong just when I am.
6. A typing mistake, a repeated question or a look at my notes never costs me a question. A refused
   line costs none either, doesn't count as help, and doesn't end the game.
7. Nothing on the screen gives the answer away before I name someone, apart from the evidence. Even
   `why` tells me nothing that I couldn't have worked out from the screen.
8. A line of `why` says "fits" just when some night with that dead person and that wearer agrees with
   all that I've seen and heard, and every reason that I'm given is true.
9. I get exactly as many questions as the host says I may ask.
10. A supper's number gives the same night, the same answers and the same last words, however many
    questions I choose.
11. I never name, suppose dead or question a guest by a line that has someone else's title.

## Other rules that a player would notice
- `--questions` takes a whole number from 3 to 9, and is 4 if it's left out. Any other value is a bad
  option, which is named on standard error, with nothing on standard output.
- The host gives the allowance in words, in the opening and in `rules`. The prompt counts down from it,
  `hint` goes by the questions that are left, and a guest's gesture alternates with that number.
- The red and yellow spoons go through three hands, and the others through four.
- Everyone handles at least two spoons, at least five people are suspects at first, and no single
  answer settles it. No proof depends on knowing this.
- Each of the six is equally likely to be dead.
- What you did yourself is in the notes from the start, and asking yourself is free, whichever
  guests the sentence goes on to name.
- A question costs one even if its answer could have been deduced. Only an exact repeat is free.
- The notes fill in routes from what was said, by elimination too, but never from the warmth.
  Whoever speaks of the teacup has said that they took the next spoon.
- A line that names two topics, or two people to accuse, is refused.
- A question about hands, gloves or tea is refused if it has "who", "whom" or "whose". Unless it names
  the gloves or the tea, it's also refused if it has a word that may mean a spoon: spoon, spoons,
  ribbon, one, first, next, last, other, it, them, this, that, these, those or thing.
- A question that names a color is refused if it has wear, wearing, wore, worn, cradle, cradled,
  cradling, drink, drinking or drank. None of those is a topic by itself.
- Those two rules cover a question to yourself too, and both say "Ask about one thing".
- "Hold" is no topic, and beside a color it isn't a second question, though "held" and "holding" are.
  So `ask fenn red and what did she hold` costs one, and is answered about red.
- A question with several faults gets the message for the first of these: it doesn't begin with a
  person, or has a second guest; it has no topic, or two; it has an unknown word; it could mean another
  topic, by the two rules above; it has "or me", which could be "Orme" and counts as a second guest.
- "Mr" is Orme's title, "Mrs" Ashby's and "Miss" Lovell's. A `name`, an `accuse`, a `why` or a question
  to a guest is refused if it has someone else's anywhere, with the message that a second person would
  get. None of the three names anybody by itself. A question to yourself may have any of them.
- The first line only puts out the lamps, whatever it says, unless it's `quit`.
- `why` lists each person once, by the answer that cleared them. Only answers that cost a question are
  numbered, and empty rows are left out. People come in the order you, Ashby, Crewe, Fenn, Lovell, Orme.
- `why fenn` or `why not fenn` takes one person, as `name` does. Any other line whose first word is
  `why` is refused, free. It has a line for the known wearer of the gloves, or else for everyone whose
  hands you haven't heard about, and clears the person if no line fits.
- Each line takes each spoon by itself, over every route that the notes allow. The supposed dead is
  warm if known to have had the teacup just before it. They may be warm or cold if they aren't the
  wearer, and neither their hands nor the teacup's holder is known. Otherwise they're cold.
- The line gives the first of these that applies, with the earliest such spoons: a spoon lost too many
  or too few drops; two spoons need the teacup, as they only come out right with the dead warm; nobody
  could have had the teacup, as still no night fits; it fits, and one spoon needs the teacup; it fits.
- Every ending says who had the teacup, and before which spoon. WRONG then gives the `why` of the
  person named, and A LUCKY GUESS that of the first other person not cleared, by what you had heard.
- An ending without proof lists, last of all, the questions that would have given one.
- PROVED ends with "You needed no help from Madame Lecoq." if no `hint` or `why` was answered. A refused
  line doesn't count, nor does the line that puts out the lamps.
- The game exits with 0 however it ends, including at the end of input. Input that can't be read
  exits with 1, a bad option with 2, and output that can't be written with 101.

### Decided by the owner
- "Exactly one person fits the evidence" means the spoons together with all that the guests could say.
  Several people fit when the lamps are lit.
- "The questions allowed are always enough" for a player who knows only what's on the screen, whatever
  the answers are. A player who wastes questions can still run out.
- The dead can wear the gloves, and the rules say so beforehand.
- A question may be a sentence, and is read by its person and topic, not by its grammar. One with a
  word that the host doesn't know is refused, free. So, despite rule 6, a slip that spells another known
  word, such as "hand" for "had", can cost a question, even with only three, and "ask fenn not about
  red" asks about red.
- `--questions` takes 3 to 9. One and two stay refused, and rule 4 has no exception.
- The teacup's holder may stay a better guess than chance.
- "Me" may stay a good guess: a player who is still a suspect is dead about two times in three. Don't
  deal only nights with six suspects, since the player has the teacup in nine out of ten of those.
- A supper at which you're dead may take longer to deal. Don't add a pause to hide that.
- If the supposed dead is known to have had the teacup before red, a line of `why` that fits is "fits,
  with the teacup before red.", even where a cold hand on another route would have left the same drops.
- In `why`, "known" means that the notes say so, and not that it follows by elimination.
