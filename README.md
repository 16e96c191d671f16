# The Coldest Hand

The Coldest Hand is a game of deduction that you play in a terminal. One of the six people at Madame
Lecoq's table has died without noticing, and it may be you. Five gallium spoons have gone from hand to
hand in the dark, and each warm palm has melted one drop. You look at what's left of them, ask a few
questions, and name the dead. Everyone tells the truth, and three good questions are always enough.

The dead melt nothing, but two things muddle the count. One person, living or dead, wears gloves and
melts nothing either. Another cradles a teacup just once, which warms a dead hand for the next spoon.

## A short game
You need a UTF-8 terminal of 80 columns. Run `stet build`, which writes the game to tmp/main. In this
example, `>` marks what you type, and `...` marks lines that are left out. The first thing to type is
just Enter. The example gives away supper 12.

```
$ tmp/main --supper 12
THE COLDEST HAND   (supper 12)
...
[Press Enter to put out the lamps.]
>
...
  Spoon   Hands  Drops  Cold  Route
  red       3      3     0    Orme > ? > Fenn  (Ashby/Crewe/Lovell)
  yellow    3      2     1    Crewe > you > Lovell
  green     4      2     2    Ashby > ? > ? > Lovell  (Crewe/Fenn/Orme)
  blue      4      3     1    Ashby > ? > Orme > you  (Crewe/Fenn/Lovell)
  violet    4      3     1    Fenn > you > Crewe > Orme
  Gloves: ?
  Teacup: ?
  Neither: you
...
[4 questions left. Ask, or name the dead.]
> ask crewe hands
...
Captain Crewe has been listening to the rain, and comes back slowly. "I have
had the gloves on the whole time."
...
> ask ashby red
...
Mrs Ashby looks at you as she might at a tradesman's bill. "The red spoon
never came to me."
...
> name ashby
...
PROVED. It was Mrs Ashby, and nobody else fitted the evidence. This is what
happened in the dark:
...
```

The table is your notes, and it's filled in as you ask. Read the row for blue like this. The spoon met
four hands and lost three drops, so one hand was cold, which means gloved or dead. It went from Ashby to
someone unknown, then to Orme, and then to you. Each `?` is one of the people in parentheses. The lines
below say who is known to have had the gloves, the teacup or neither.

Here is why it had to be Mrs Ashby. Green met two cold hands, so the dead isn't Crewe, who wore the
gloves. His gloves account for the one cold hand on yellow and on violet. Red met no cold hand and never
came to Ashby, so its middle hand was Lovell's. That makes you, Fenn, Lovell and Orme each warm for two
spoons, and the teacup can explain only one.

## How to play
The host explains the rules, and waits for you to press Enter. Then you can type these commands, with
any guest in place of Fenn and any color in place of red.

| Command | What it does |
|-|-|
| `ask fenn red` | Asks whether Dr Fenn had the red spoon, who gave it to her, and who took it |
| `ask fenn hands` | Asks whether she wore the gloves or cradled the teacup, and before which spoon |
| `name fenn`, `name me` | Says who is dead, and ends the game |
| `why fenn`, `why me` | Supposes that person dead, and says for each possible wearer of the gloves whether that fits, or why not |
| `why` | Lists who was cleared from the start, who by each answer, and who isn't yet |
| `hint` | Suggests a question, or says that you've heard enough or that it's too late |
| `look`, `notes` | Shows the spoons with your notes, or the notes alone |
| `rules`, `help`, `quit` | Repeats the rules, lists the commands, or leaves |

You have four questions, and only a new question to a guest costs one. It does so even if you could
have deduced the answer. What you did yourself is in the notes from the start, so asking yourself is
free.

Your verdict is PROVED if nobody else could be dead, A LUCKY GUESS if you're right but someone else
could be, and otherwise WRONG. The ending shows what happened, and who had the teacup. A wrong name gets
that person's `why`, and a lucky guess gets that of someone you hadn't cleared. Prove it without a `hint`
or a `why`, and you're told that you needed no help.

    tmp/main                  # a new supper each time
    tmp/main --supper 12      # the same supper again, by the number in its title
    tmp/main --questions 6    # from 3 to 9, and 4 by default; the supper itself doesn't change
    tmp/main --color off      # or always; by default, a terminal gets color unless NO_COLOR is set

You can't choose one or two questions, since it takes three to be sure of a proof.

## Asking in your own words
A question may be a sentence that begins with whom you're asking, such as `ask Dr Fenn who gave her the
red spoon`. It's refused, and costs nothing, if it:
- names a second guest or topic, or has a word that the host doesn't know
- has someone else's title, as in `ask Miss Fenn red`. That goes for `name` and `why` too, though a
  question to yourself may mention any guest or title
- asks "who", "whom" or "whose" about hands, gloves or tea, since people speak only for their own hands
- may be about holding a spoon, and doesn't say which, as in `ask fenn if she held those`
- names a color and also speaks of wearing, cradling or drinking.

No rule can tell what every sentence means. A question is read by its person and topic, so
`ask fenn about the spoon before blue` asks about blue.

## What's proved
These rules are about what the game works out. Reading what you type, and putting the results on the
screen, are only tested, except where a rule says so. Nor is it proved that the game never hangs or
crashes.

- **Warmth.** A spoon loses a drop for each warm palm, and none for gloves or for the dead, except
  on the dead's one pass after the teacup.
- **Truth.** Every answer is true, and is the same whoever is dead. You start with your own memories
  and nobody else's. What you've seen and heard never rules out what really happened.
- **One answer.** In every supper, the dead person is the only one who fits both the spoons and all
  that the guests could say.
- **No luck.** Every supper can be solved in three questions, and so in any number that you can
  choose: there's a way of asking that leaves exactly one person who could be dead, whatever the
  answers are.
- **The allowance.** You start with the whole of your allowance of questions, and nothing that you
  type makes it larger or smaller. A supper's number gives the same night and the same answers with
  any allowance.
- **A real mystery.** Everyone handles at least two spoons, at least five people are suspects at
  first, and no single answer settles it. The red and yellow spoons meet three hands, and the others
  four. The dead is drawn first, and stays the same however often the rest is dealt again.
- **The verdict** is "proved" just when nobody else could be dead, and "wrong" just when you named
  someone living.
- **The reasons.** A line of `why fenn` says "fits" just when Fenn could be dead with that person in
  the gloves, by all that you've seen and heard. If she could be dead at all, some line fits. "Too
  many drops" and "too few drops" are true whichever way the spoon went, and a spoon that's said to
  need the teacup can't come out right without it. Of "nobody could have had the teacup", all that's
  proved is that the line doesn't fit.
- **Who is cleared.** `why` lists each person by the first answer after which they couldn't be dead,
  counting only answers that cost a question. The dead is never cleared, whoever is cleared stays
  cleared, and a name is "proved" just when that person alone isn't cleared.
- **Help.** Once the lamps are lit, a `hint` or a `why` counts as having had help. No other line does,
  nor does one that's refused.
- **The cost.** Once the lamps are lit, a line costs one just when it's read as a new question and
  you have one left. Any other line leaves your questions and your evidence as they were. A question
  goes to the first person whom it names. A question to a guest is never accepted if it has an unknown
  word, a second guest or a second topic, nor is one about hands that has "who", "whom" or "whose". It
  isn't proved that a line is read as you meant it.
- **No mistaken identity.** Nobody is named or supposed dead, and no guest is questioned, by a line
  with a word that's another guest's title or surname, as the screen spells them. A refused line never
  ends the game.
- **The secret.** Until you name someone, the screen gives away nothing but the evidence. Two suppers
  with the same evidence, allowance and colors print the same lines, even for `hint` and `why`, apart
  from the number in the title. That doesn't cover how long the game takes to start or reply, or what
  you might infer from how suppers are dealt.
- **Hints.** A question that's hinted at keeps a proof within reach, whatever its answer. The host
  says that it's too late only when no way of asking is sure to work. The questions in "You could
  have proved it by asking" are at most three, and prove it if they're asked from the start.

"One answer", "No luck" and the first sentence of "A real mystery" hold because each supper is checked
as it's dealt, and dealt again if it fails. What's proved is that those checks are right, and overlook
no explanation of the evidence.

## What's only tested
- **Dealing.** It finished in about a second at worst, over 30,000 suppers. Each of the six is equally
  likely to be dead, by a count over 600,000 supper numbers.
- **The allowance.** `--questions` is read or refused as it should be, the host's word for the number is
  the right one, and the last words are the same with any allowance. Two questions are never sure to be
  enough.
- **Reading a line.** The tests cover splitting it into words, what each word means, which words are
  taken as the question, accepting a good question, and which message a refusal gets. They also cover
  refusing one that doesn't say whom it's for or which spoon it's about, or that has a color beside
  wearing, cradling or drinking. They try every one-key slip in some twenty lines, and every small word
  that the host knows beside each topic. A slip that spells another known word, such as "hand" for "had",
  is read as it's typed.
- **The notes.** They show all that was said and nothing else. They're read back after every answer on
  random nights, and compared with a plain model.
- **The choice of reason.** `why` lists just the wearers that the notes allow, gives the first reason
  that applies with the earliest spoons, and says that nobody could have had the teacup only when each
  spoon adds up by itself.
- **The screen.** Its answers, hints, reasons, lists of the cleared and verdicts are the proved ones, in
  the right words and order. The tests also cover whose `why` an ending gives, when it says that you
  needed no help, the pictures, the loop that reads and prints the lines, and the example above.
- **The host's rules.** The rules in the proofs are the ones that she explains. test/detective.py has its
  own copy of them, and solves 60 suppers of the built game from the screen alone. It then plays each
  again at random, and checks every answer, page of notes and verdict against what really happened.
  After each answer, it works out every `why` from the screen, and compares it word for word. It
  plays 12 of the suppers with another allowance too.

## Finding your way in the code
Run `stet prove` to check the claims, and `stet test --scripts` to run the tests. NOTES.md has the rules
that a change has to keep.

A typed line goes from src/main.stet to src/session.stet, which has src/commands.stet read it with the
words in src/vocabulary.stet. The rules of warmth are in src/night.stet. The real night is private to
src/game.stet until you name someone. The proofs about whole lines of play are in src/fair_play.stet.

The tests of refused lines are filed by rule, in src/identity.tests, src/topics.tests and
src/vocabulary.tests. A test plays a supper with the helpers in src/playing.tests, and tries a line on
the parser alone with those in src/reading.tests.
