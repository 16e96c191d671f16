import ./game { usual_allowance }
import ./night { Night, Person }
import ./playing { between, play, refusal, say, screen_after, supper, supper_before_dark }
import ./testimony { answer, questions_for }

// This is dealt just once, when the tests are built.
const first_supper = supper(1)

test "mistakes, repeats and looking are free" {
  var session = first_supper
  play(edit session, ["ask fenn hands"])
  line = each(
    "ask fen red",
    "ask fenn",
    "name",
    "dance",
    "",
    "look",
    "notes",
    "rules",
    "help",
    "hint",
    "why",
    "why fenn",
    "why fenn red",
    "fenn tea",
    "ask me red",
    "ask fen did you pass the red spoon to Orme",
    "ask orme if he held rde",
    "ask Dr Fenn whether she wore the gloves",
  )
  expect session.respond(line).last() == "[3 questions left. Ask, or name the dead.]"
}

test "after four questions, only a name will do" {
  var session = first_supper
  for guest in ["ashby", "crewe", "fenn", "lovell"] { play(edit session, ["ask {guest} hands"]) }
  expect session.respond("ask orme hands")
    == ["", host.out_of_time, "", "[No questions left. Name the dead.]"]

  play(edit session, ["name orme"])
  expect session.phase == :over
}

test "the first line only puts out the lamps, unless it's quit" {
  var session = supper_before_dark(1)
  play(edit session, [each("name fenn", "ask fenn red", "yes")])
  expect session.phase == :questioning and session.game.questions_left == 4

  session = supper_before_dark(1)
  play(edit session, ["quit"])
  expect session.phase == :over
}

test "the other words for a spoon, the tea and the commands work in play" {
  var session = supper(7)
  expect say(edit session, "fenn purple").contains("I had the violet spoon last, from Miss Lovell.")
  expect say(edit session, "ask red ashby").contains("The red spoon never came to me.")
  expect say(edit session, "ask the doctor: did you pass me the violet one?")
    .ends_with("(You knew that, so it costs nothing.)  [2 questions left. Ask, or name the dead.]")
  expect say(edit session, "crewe cup").contains("No gloves, and no teacup.")
  expect say(edit session, "") == "[1 question left. Ask, or name the dead.]"
  expect say(edit session, "?") == say(edit session, "help")
  expect say(edit session, "spoons") == say(edit session, "look")
  expect say(edit session, "exit") == host.parting and session.phase == :over
}

test "a line that's no command, or has an unknown word, is told what to try" {
  var session = first_supper
  no_command =
    `Madame Lecoq doesn't follow. Try "ask fenn red", "ask fenn hands", "name fenn" or "help".`
  unknown_word = `Madame Lecoq doesn't know one of those words, and won't spend your question on a guess. A guest and a topic are enough, as in "ask fenn red".`
  expect say(edit session, "quit stalling") == refusal(no_command, 4)
  expect say(edit session, "ask fenn red wearing spon") == refusal(unknown_word, 4)
}

test "help lists the commands, and says how to read the notes" {
  var session = first_supper
  expect screen_after(edit session, "help") == """
      ask fenn red     Did she have that spoon? From whom, and to whom?
      ask fenn hands   Did she have the gloves, or the teacup, and when?
      name fenn        Say who is dead, which ends the game. Or: name me
      why fenn         Could she be dead? "why" alone lists who is cleared.
      Free of charge:  why, look, notes, rules, hint, help, quit

    Cold counts the hands that melted nothing: the gloves, the dead, or both.
    What you remember yourself is already filled in, and each ? is one of the
    people in parentheses.
    """
}

test "any line gets an answer that fits the terminal" (line: Text) {
  var session = first_supper
  expect session.respond(line).all(shown => shown.char_count() < 80)
}

test "each hint can be typed as it's given, until the host has heard enough" {
  var session = first_supper
  loop {
    hint = say(edit session, "hint")
    if hint.contains("You have heard enough.") { break }

    left = session.game.questions_left
    play(edit session, ["ask {between(hint, "I should ask ", ".")}"])
    expect session.game.questions_left == left - 1
  }

  expect session.game.evidence.suspects().size == 1 and session.game.questions_left >= 1
}

test "the host admits it when the questions have been wasted" {
  var session = first_supper
  for spoon in ["red", "yellow", "green", "blue"] { play(edit session, ["ask orme {spoon}"]) }
  expect session.game.evidence.suspects().size > 1
  expect say(edit session, "hint").contains("too late")
}

// All that's printed, from the title on.
fn transcript(night: Night, ink: Ink, lines: [Text]) -> List<Text> {
  var session = Session { game: Game.of(night, usual_allowance), seed: 1, ink, phase: :before_dark }
  var printed = session.opening()
  for line in lines { printed.append(session.respond(line)) }
  printed
}

test "two nights with the same evidence print the same, whoever is dead" {
  ink = each(Ink.all)
  nights = first_supper.game.evidence.possible_nights()
  (night, dead) = (nights[0], each(first_supper.game.evidence.suspects()))
  twin = nights.last_where(other => other.hands.dead == dead) else panic("no such night")

  questions = Person.all[1..].flat_map(guest => questions_for(guest))
  alike = questions.filter(question => answer(night, question) == answer(twin, question))
  var lines: List<Text> = ["", "rules", "help", "dance", "name", "ask me hands"]
  for question in alike.last_items(4) {
    lines.extend(["hint", "ask {cast.about(question)}", "ask {cast.about(question)}", "look"])
  }

  // Now that time is up, even a question that would tell them apart has to get the same refusal.
  lines.append(questions.map(question => "ask {cast.about(question)}"))
  lines.extend(["hint", "notes", "why"])
  lines.append(Person.all.map(person => "why {person.name}"))
  for last in ["quit", "name me"] {
    is_same = transcript(night, ink, lines + [last]) == transcript(twin, ink, lines + [last])
    expect is_same == (last == "quit" or night == twin)
  }
}
