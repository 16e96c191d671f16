// Numbered suppers, played with more or fewer questions than usual.
import ./cast
import ./game { Allowance }
import ./playing { between, play, say, screen_after, supper, supper_before_dark }
import ./testimony { all_questions }

const none_left = "[No questions left. Name the dead.]"
const out_of_time = "\"No more questions,\" says Madame Lecoq. \"A name, please.\"  {none_left}"

test "with six questions, three can be wasted, and why numbers the fifth and sixth" {
  var session = supper(12, 6)
  play(edit session, ["ask orme green", "ask lovell blue", "ask orme hands"])
  expect say(edit session, "hint")
    == "Madame Lecoq lowers her voice. \"In your place, I should ask Mrs Ashby about hands.\"  [3 questions left. Ask, or name the dead.]"

  play(edit session, ["ask fenn hands", "ask crewe hands"])
  expect say(edit session, "ask ashby red").ends_with(none_left)
  expect screen_after(edit session, "why") == """
      Cleared from the start: you
      Cleared by answer 1: Orme
      Cleared by answer 4: Fenn
      Cleared by answer 5: Crewe
      Cleared by answer 6: Lovell
      Not cleared: Ashby
    """

  expect say(edit session, "why").ends_with(none_left)
  expect say(edit session, "name ashby").contains("PROVED. It was Mrs Ashby,")
}

test "three good questions prove it, with none to spare" {
  var session = supper(12, 3)
  expect say(edit session, "ask ashby hands").starts_with("Mrs Ashby looks at you")
  expect say(edit session, "ask crewe hands").starts_with("Captain Crewe has been listening")
  expect say(edit session, "ask ashby red").starts_with("Mrs Ashby looks at you")
  expect say(edit session, "ask fenn red") == out_of_time

  ending = say(edit session, "name ashby")
  expect ending.contains("PROVED. It was Mrs Ashby,")
  expect ending.ends_with("You needed no help from Madame Lecoq.")
}

test "with three questions, it's too late once one is wasted, and repeats are still free" {
  var session = supper(3, 3)
  play(edit session, ["ask ashby green"])
  expect say(edit session, "hint").contains("It's too late to be sure of a proof.")

  free = "(You knew that, so it costs nothing.)  [2 questions left. Ask, or name the dead.]"
  expect say(edit session, "ask ashby green").ends_with(free)
  expect say(edit session, "ask me red")
    == "You think back. \"The red spoon never came to me.\" {free}"
  play(edit session, ["ask fenn hands", "ask orme red"])
  expect say(edit session, "ask lovell hands") == out_of_time

  ending = say(edit session, "name lovell")
  expect ending.contains("A LUCKY GUESS. It was Miss Lovell,")
  expect ending.ends_with("asking Mrs Ashby about the violet spoon, then Dr Fenn about hands.")
}

test "with nine questions, a tenth is refused, and a repeat is still answered" {
  var session = supper(115, 9)
  play(edit session, [
    "ask ashby hands", "ask crewe hands", "ask fenn hands", "ask lovell hands", "ask orme hands",
  ])
  play(edit session, ["ask ashby red", "ask crewe green", "ask orme blue", "ask fenn violet"])
  expect say(edit session, "ask lovell red") == out_of_time
  expect say(edit session, "ask orme blue").ends_with("so it costs nothing.)  {none_left}")
  expect say(edit session, "why").ends_with(
    "answer 4: Ashby   Cleared by answer 6: Crewe   Cleared by answer 7: Fenn   Not cleared: you  {none_left}"
  )

  expect say(edit session, "name me").contains("PROVED. It was you,")
}

test "a fifth question can be hinted at, and its answer counts in the ending" {
  var session = supper(3, 5)
  play(edit session, ["ask ashby green", "ask fenn hands", "ask orme red", "ask crewe blue"])
  expect say(edit session, "hint").contains("I should ask Mrs Ashby about the violet spoon.")

  play(edit session, ["ask lovell hands"])
  expect say(edit session, "name fenn").contains("The evidence had already cleared Dr Fenn.")
}

test "a player gets just as many questions as the host says" {
  var session = supper_before_dark(12, Allowance(each(3..=9)))
  promised = between(session.opening().join(" "), "You may ask ", " questions")
  play(edit session, [""])
  expect between(say(edit session, "rules"), "You may ask ", " questions") == promised

  questions = all_questions().filter(question => question.witness() != :you)
  answered = questions
    .map(question => say(edit session, "ask {cast.about(question)}"))
    .count(reply => reply != out_of_time)
  expect "none one two three four five six seven eight nine".words().get(answered) == promised
}

// The guests' words without their gestures, and then the whole of the ending.
fn answers_and_ending(number: Int, questions: Allowance) -> List<Text> {
  var session = supper(number, questions)
  replies =
    ["ask ashby hands", "ask crewe red", "ask fenn blue"].map(line => say(edit session, line))
  replies.map(reply => between(reply, "\"", "[")) + [say(edit session, "name me")]
}

test "a supper has the same answers, notes and ending with any allowance" {
  number = each(3, 10, 12, 113, 115)
  usual = answers_and_ending(number, 4)
  for questions in 3..=9 { expect answers_and_ending(number, questions) == usual }
}
