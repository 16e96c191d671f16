# Reviews

## 2027-01-06, at 71fe04a
One small bug, in reading a question. No wrong answer, reason, hint or verdict was found, and no panic.

### What I tried
- The detective's checks on 1,200 new suppers, with negative numbers and the largest among them, each
  also with an allowance from 3 to 9.
- 2,000 more suppers with nine questions, in color, with `hint` and `why` after every answer. Each had
  the same night and last words as with three. No line passed 76 columns, each person was dead 322 to
  343 times, and the slowest deal took 0.8 s.
- Some 25 odd options, and some 50 odd lines: sentences that could mean two things, repeats, two
  commands on a line, CRLF, bytes that aren't UTF-8, curly quotes and arrow keys.
- A real terminal, with `NO_COLOR` and with Ctrl-D; a last line with no newline; input that's closed or
  a folder; a full disk; and the game piped into itself.

### Bugs
1. **Some questions about a spoon that don't say which one cost a question.** (Small.)
   - Input: `tmp/main --supper 12 --questions 3`, Enter, `ask fenn who held those`, `hint`.
   - Right answer: it's refused, and three questions are left, as with `ask fenn who held these`.
     NOTES.md says that "who held it" is refused, and so is "any other question about holding a spoon
     that doesn't say which".
   - What it did: Dr Fenn answered "No gloves, and no teacup. I held nothing but spoons.", and two
     questions were left. The hint was then "It's too late to be sure of a proof."
   - These are charged and answered in the same way: `ask fenn who held the thing before her`,
     `ask fenn who held before her`, `ask fenn whose hand came after hers`,
     `ask fenn who did she hand off to` and `ask fenn who held the spoon after the teacup`.

### Known gaps, for the owner to decide
- **One or two questions can't be chosen.** `--questions 1` and `--questions 2` exit with 2, though the
  ticket asks for 1 to 9. This is the open question in NOTES.md. None of the 1,200 suppers could be
  proved for sure in two, so allowing them would break the spec's "always enough".
- **A slip can now cost the proof.** The owner accepted that a slip such as "hand" for "had" costs a
  question, when there was always one to spare. With `--questions 3` there's none. In supper 12,
  `ask fenn what she hand` makes it too late to be sure of a proof, where `ask fenn what she had` is
  refused, free.
- **Two things hint that you're the dead one.** The owner has accepted both, and they're as NOTES.md
  says. A player who was a suspect at first was dead in 342 of 515 suppers. And of the 20 suppers in
  2,000 that took over 0.3 s to deal, the player was dead in 19.
