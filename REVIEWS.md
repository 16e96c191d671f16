# Reviews

## 2027-01-06, at 71fe04a
One small bug, in reading a question. No wrong answer, reason, hint or verdict was found, and no panic.

### What I tried
- The detective's checks on 1,200 new suppers, with negative numbers and the largest among them, each
  also with an allowance from 3 to 9.
- 2,000 more suppers with nine questions, in color, with `hint` and `why` after every answer. Each had
  the same night and last words as with three. No line passed 76 columns, each person was dead 322 to
  343 times, and the slowest deal took 0.8 s.
- Some 25 odd options, and some 50 odd lines: sentences that could mean two things, repeats, two
  commands on a line, CRLF, bytes that aren't UTF-8, curly quotes and arrow keys.
- A real terminal, with `NO_COLOR` and with Ctrl-D; a last line with no newline; input that's closed or
  a folder; a full disk; and the game piped into itself.

### Bugs
1. **Some questions about a spoon that don't say which one cost a question.** (Small.)
   - Input: `tmp/main --supper 12 --questions 3`, Enter, `ask fenn who held those`, `hint`.
   - Right answer: it's refused, and three questions are left, as with `ask fenn who held these`.
     NOTES.md says that "who held it" is refused, and so is "any other question about holding a spoon
     that doesn't say which".
   - What it did: Dr Fenn answered "No gloves, and no teacup. I held nothing but spoons.", and two
     questions were left. The hint was then "It's too late to be sure of a proof."
   - These are charged and answered in the same way: `ask fenn who held the thing before her`,
     `ask fenn who held before her`, `ask fenn whose hand came after hers`,
     `ask fenn who did she hand off to` and `ask fenn who held the spoon after the teacup`.

### Known gaps, for the owner to decide
- **One or two questions can't be chosen.** `--questions 1` and `--questions 2` exit with 2, though the
  ticket asks for 1 to 9. This is the open question in NOTES.md. None of the 1,200 suppers could be
  proved for sure in two, so allowing them would break the spec's "always enough".
- **A slip can now cost the proof.** The owner accepted that a slip such as "hand" for "had" costs a
  question, when there was always one to spare. With `--questions 3` there's none. In supper 12,
  `ask fenn what she hand` makes it too late to be sure of a proof, where `ask fenn what she had` is
  refused, free.
- **Two things hint that you're the dead one.** The owner has accepted both, and they're as NOTES.md
  says. A player who was a suspect at first was dead in 342 of 515 suppers. And of the 20 suppers in
  2,000 that took over 0.3 s to deal, the player was dead in 19.

## 2027-01-06, at c4beb84
No new bug. The code hasn't changed since the review above, so its bug and its gaps still stand.

### What I tried
- The 15 given cases, and 1,000 random games against a build from before `--questions` (b88f1bb), in
  color and plain. The output was the same, byte for byte.
- `hint`, which the detective doesn't check, against the detective's own solver: 8,630 hints in 1,500
  new suppers, with good and wasted questions mixed. Each question hinted at was on a shortest sure way
  to a proof, and "heard enough" and "too late" came just when they should.
- The colored spoons of 8,000 new suppers, read back pixel by pixel against their ribbons and the drops
  in the notes. In the same suppers, what the ending says of the gloves and the tea. Every pairing of a
  dead person with their last words came up, and the slowest game took 1.3 s on a busy machine.
- Some 5,000 one-key slips in `name`, `why me` and `hint`. None named someone else or cost a question.
  Some 45 lines with wrong titles, odd punctuation or an implied second question, and 24 command lines.
- A terminal that's resized, stopped and resumed, left idle for two minutes, made non-blocking or
  closed; Ctrl-C; Ctrl-D in mid-line; and nine settings of `TERM`, `NO_COLOR` and `LANG`.

### Known gaps, for the owner to decide
- **"Mr", "Mrs" and "Miss" are skipped, though each fits just one guest.** In supper 12,
  `name Mrs Crewe` names the Captain and loses the game, where `name Dr Crewe` is refused. And
  `ask miss about Orme's gloves` is put to Mr Orme and costs one, where
  `ask captain about Orme's gloves` is refused. Going by the surname is a fair reading.
- **A second question that's only implied is dropped.** `ask fenn red and what she was wearing` costs
  one and is answered about red alone, where `... what she was holding` is refused. And
  `ask fenn about the spoon before blue` asks about blue. Both follow from the owner's choice to read
  a question by its person and topic.
- **The teacup points at the dead.** README.md leaves out of "The secret" what can be inferred from how
  suppers are dealt. A guest who had the teacup was the dead one in 2,107 of 6,039 suppers, about twice
  the one in six of chance. That helps a guess, but not a proof.
