// Numbered suppers, played with lines that could mean something else.
import ./playing { refusal, say, supper }

const ask_one_thing = "Ask about one thing: red, yellow, green, blue, violet or hands."

test "a question about a spoon that doesn't say which leaves the proof within reach" {
  var session = supper(12, 3)
  for line in [
    "ask fenn who held those",
    "ask fenn who held these",
    "ask fenn who held the thing before her",
    "ask fenn who held before her",
    "ask fenn whose hand came after hers",
    "ask fenn who did she hand off to",
    "ask fenn who held the spoon after the teacup",
  ] {
    expect say(edit session, line) == refusal(ask_one_thing, 3)
  }

  expect say(edit session, "hint").contains("I should ask Mrs Ashby about hands.")
}

test "guests are asked only about their own hands" {
  var session = supper(3)
  for line in [
    "ask lovell if she held those",
    "ask crewe whether he was holding the thing",
    "ask fenn who wore the gloves",
    "ask ashby to whom she passed the teacup",
  ] {
    expect say(edit session, line) == refusal(ask_one_thing, 4)
  }

  for (line, answer) in [
    ("ask fenn who gave her the red spoon", "The red spoon never came to me."),
    ("ask orme which spoon he took after the teacup", "No gloves, and no teacup."),
    ("ask Miss Lovell if she was holding something else", "I have had the gloves on"),
    ("ask Mr Orme what he was holding", "so it costs nothing.)  [1 question left."),
  ] {
    expect say(edit session, line).contains(answer)
  }

  expect say(edit session, "why").contains("Cleared by answer 3: Ashby   Not cleared: Fenn, Lovell")
}

test "a question about a spoon and about wearing or drinking is refused whole" {
  var session = supper(12, 3)
  for line in [
    "ask fenn red and what she was wearing",
    "ask fenn red and what she was holding",
    "ask orme what he wore and who gave him blue",
    "ask lovell if she drank before green",
    "ask crewe what he cradled before the purple spoon",
    "ask fenn what she was wearing",
  ] {
    expect say(edit session, line) == refusal(ask_one_thing, 3)
  }

  for (line, answer) in [
    ("hint", "I should ask Mrs Ashby about hands."),
    ("ask crewe if he was wearing the gloves", "I have had the gloves on"),
    ("ask lovell if she cradled the teacup", "just before I took the green spoon."),
  ] {
    expect say(edit session, line).contains(answer)
  }
}

test "a question is read by its topic, and is still refused if it's repeated with a second" {
  var session = supper(10)
  expect say(edit session, "ask fenn about the spoon before blue").contains("The blue spoon never")
  expect say(edit session, "ask fenn blue and what she wore") == refusal(ask_one_thing, 3)
  expect say(edit session, "ask Dr Fenn blue").contains("so it costs nothing.)  [3 questions left.")
}

test "hold isn't a second question beside a color, and asking yourself has no looser topics" {
  var session = supper(12, 3)
  for line in [
    "ask me who wore the gloves",
    "ask me red and what I wore",
    "ask fenn did she hold it",
  ] {
    expect say(edit session, line) == refusal(ask_one_thing, 3)
  }

  answer = "\"I had the red spoon last, from Miss Lovell.\""
  expect say(edit session, "ask fenn red and what did she hold").contains(answer)
  expect say(edit session, "ask fenn did she hold the red spoon")
    .contains("{answer} (You knew that, so it costs nothing.)  [2 questions left.")
}
