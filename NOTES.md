# Notes

## Open questions about the spec
- "Exactly one person fits the evidence": when? Taken to mean the spoons together with all that the
  guests could say. Several people fit when the lamps are lit, or there would be nothing to ask.
- "The questions allowed are always enough": for whom? Taken in the strong sense. A player who knows
  only what's on the screen has a way of asking that ends in proof whatever the answers are. A player
  who wastes questions can still run out.
- Can the dead wear the gloves? The spec only speaks of a living wearer. Here they can, and the rules
  say so beforehand.
- How freely may a question be worded? Rule 6 was put first. A word that the host doesn't know could
  be a misspelled guest or spoon, so the question is refused, free of charge, even if that word is
  good English. The words that she knows are in src/commands.stet. She goes by the person and the
  topic, not by the grammar. So a slip that spells another known word, such as "hand" for "had", can
  still cost a question, and "ask fenn not about red" asks about red. Taking only "ask GUEST TOPIC"
  would close that, at the price of sentences.
- May a regular player guess "me" without asking anything? Each of the six is equally likely to be
  dead, but a living player is usually cleared from the start. Over 30,000 suppers, a player who was
  still a suspect was dead 66% of the time, and a guest 17%. A player who had the teacup was dead 56%
  of the time, and one in gloves never. It proves nothing, so it's left. Dealing only nights on which
  all six are suspects should narrow it, but would be slower and change most numbered suppers.
- May the pause before the title hint at it too? A supper at which you're dead takes longer to deal.
  Of the slowest one in a hundred, which take a good part of a second, 97% were yours. A fixed pause
  of a second or more before every supper would hide that.

## What must always hold
1. The spoons melt just as I was told: a drop for each warm palm, none for gloves, and none for the
   dead, except on the one pass after the teacup.
2. Nobody lies to me.
3. Exactly one person fits the whole of the evidence, and that person is the dead one.
4. I can always prove who it is in the questions that I'm given, without luck.
5. I'm told that I proved it just when nobody else could be dead, and that I'm wrong just when I am.
6. A typing mistake, a repeated question or a look at my notes never costs me a question.
7. Nothing on the screen gives the answer away before I name someone, apart from the evidence.

## Other rules that a player would notice
- The red and yellow spoons go through three hands, and the others through four.
- Everyone handles at least two spoons, at least five people are suspects at first, and no single
  answer settles it. No proof depends on knowing this.
- Each of the six is equally likely to be dead.
- What you did yourself is in the notes from the start, and asking yourself is free, whichever
  guests the sentence goes on to name.
- A question costs one even if its answer could have been deduced. Only an exact repeat is free.
- The notes fill in routes from what was said, by elimination too, but never from the warmth.
  Whoever speaks of the teacup has said that they took the next spoon.
- A line that could mean two questions, or two names, is refused. So is "who held it", or any other
  question about holding a spoon that doesn't say which.
- The first line only puts out the lamps, whatever it says, unless it's `quit`.
- An ending without proof lists the questions that would have given one.
- The game exits with 0 however it ends, including at the end of input. Input that can't be read
  exits with 1, a bad option with 2, and output that can't be written with 101.
