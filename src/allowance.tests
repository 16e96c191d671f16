// Numbered suppers, played with more or fewer questions than usual.
import ./cast
import ./game { Allowance }
import ./playing { say, supper }
import ./session { Session }
import ./testimony { all_questions }

// Asks each question, and returns the last reply.
fn ask(edit session: Session, questions: [Str]) -> Text {
  var reply = ""
  for question in questions { reply = say(edit session, "ask {question}") }
  reply
}

const none_left = "[No questions left. Name the dead.]"
const refusal = "\"No more questions,\" says Madame Lecoq. \"A name, please.\"  {none_left}"

test "with six questions, three can be wasted, and why numbers the fifth and sixth" {
  var session = supper(12, 6)
  _ = ask(edit session, ["orme green", "lovell blue", "orme hands"])
  expect say(edit session, "hint")
    == "Madame Lecoq lowers her voice. \"In your place, I should ask Mrs Ashby about hands.\"  [3 questions left. Ask, or name the dead.]"

  expect ask(edit session, ["fenn hands", "crewe hands", "ashby red"]).ends_with(none_left)
  expect session.respond("why").join("\n") == """

      Cleared from the start: you
      Cleared by answer 1: Orme
      Cleared by answer 4: Fenn
      Cleared by answer 5: Crewe
      Cleared by answer 6: Lovell
      Not cleared: Ashby

    {none_left}
    """

  expect say(edit session, "name ashby").contains("PROVED. It was Mrs Ashby,")
}

test "three good questions prove it, with none to spare" {
  var session = supper(12, 3)
  expect ask(edit session, ["ashby hands"]).starts_with("Mrs Ashby looks at you")
  expect ask(edit session, ["crewe hands"]).starts_with("Captain Crewe has been listening")
  expect ask(edit session, ["ashby red"]).starts_with("Mrs Ashby looks at you")
  expect ask(edit session, ["fenn red"]) == refusal

  ending = say(edit session, "name ashby")
  expect ending.contains("PROVED. It was Mrs Ashby,")
  expect ending.ends_with("You needed no help from Madame Lecoq.")
}

test "with three questions, it's too late once one is wasted, and repeats are still free" {
  var session = supper(3, 3)
  _ = ask(edit session, ["ashby green"])
  expect say(edit session, "hint").contains("It's too late to be sure of a proof.")

  free = "(You knew that, so it costs nothing.)  [2 questions left. Ask, or name the dead.]"
  expect ask(edit session, ["ashby green"]).ends_with(free)
  expect ask(edit session, ["me red"])
    == "You think back. \"The red spoon never came to me.\" {free}"
  expect ask(edit session, ["fenn hands", "orme red", "lovell hands"]) == refusal

  ending = say(edit session, "name lovell")
  expect ending.contains("A LUCKY GUESS. It was Miss Lovell,")
  expect ending.ends_with("asking Mrs Ashby about the violet spoon, then Dr Fenn about hands.")
}

test "with nine questions, a tenth is refused, and a repeat is still answered" {
  var session = supper(115, 9)
  _ = ask(edit session, ["ashby hands", "crewe hands", "fenn hands", "lovell hands", "orme hands"])
  _ = ask(edit session, ["ashby red", "crewe green", "orme blue", "fenn violet"])
  expect ask(edit session, ["lovell red"]) == refusal
  expect ask(edit session, ["orme blue"]).ends_with("so it costs nothing.)  {none_left}")
  expect say(edit session, "why").ends_with(
    "answer 4: Ashby   Cleared by answer 6: Crewe   Cleared by answer 7: Fenn   Not cleared: you  {none_left}"
  )

  expect say(edit session, "name me").contains("PROVED. It was you,")
}

test "a fifth question can be hinted at, and its answer counts in the ending" {
  var session = supper(3, 5)
  _ = ask(edit session, ["ashby green", "fenn hands", "orme red", "crewe blue"])
  expect say(edit session, "hint").contains("I should ask Mrs Ashby about the violet spoon.")

  _ = ask(edit session, ["lovell hands"])
  expect say(edit session, "name fenn").contains("The evidence had already cleared Dr Fenn.")
}

// The text between the two phrases.
fn between(text: Str, before: Str, after: Str) -> Text {
  "{(text.cut_text(before).1 else panic("no {before} in {text}")).cut_text(after).0}"
}

test "a player gets just as many questions as the host says" {
  var session = Session.new(12, :plain, Allowance(each(3..=9)))
  promised = between(session.opening().join(" "), "You may ask ", " questions")
  _ = session.respond("")
  expect between(say(edit session, "rules"), "You may ask ", " questions") == promised

  questions = all_questions().filter(question => question.witness() != :you)
  answered = questions
    .map(question => ask(edit session, [cast.about(question)]))
    .count(reply => reply != refusal)
  expect "none one two three four five six seven eight nine".words().get(answered) == promised
}

// The guests' words without their gestures, and then the whole of the ending.
fn told(number: Int, questions: Allowance) -> List<Text> {
  var session = supper(number, questions)
  replies = ["ashby hands", "crewe red", "fenn blue"].map(question => ask(edit session, [question]))
  replies.map(reply => between(reply, "\"", "[")) + [say(edit session, "name me")]
}

test "a supper has the same answers, notes and ending with any allowance" {
  number = each(3, 10, 12, 113, 115)
  usual = told(number, 4)
  for questions in 3..=9 { expect told(number, questions) == usual }
}
