// Numbered suppers, played with lines that could mean something else.
import ./playing { say, supper }

const name_one = "Name one person, and nothing more: Ashby, Crewe, Fenn, Lovell, Orme or me."
const why_one = "Say \"why\" alone, or with one person, as in \"why fenn\" or \"why me\"."
const ask_one_guest = "Begin with the one whom you're asking, and name no other guest: Ashby, Crewe, Fenn, Lovell or Orme."

// The whole reply to a refused line.
fn refusal(message: Str, left: Int) -> Text {
  "{message}  [{left} questions left. Ask, or name the dead.]"
}

test "a name with someone else's title doesn't end the game" {
  var session = supper(12, 3)
  for line in [
    "name Mrs Crewe",
    "name Dr Crewe",
    "accuse Miss Ashby",
    "name Mr. Fenn",
    "name mr me",
    "name mr",
    "name mrs",
  ] {
    expect say(edit session, line) == refusal(name_one, 3)
  }

  expect say(edit session, "name Mrs Ashby").contains("A LUCKY GUESS. It was Mrs Ashby,")
}

test "a question or a why with someone else's title is free, and isn't help" {
  var session = supper(12, 3)
  for line in [
    "ask miss about Orme's gloves",
    "ask Mrs Crewe red",
    "ask fenn if she passed red to miss",
    "ask mr red",
  ] {
    expect say(edit session, line) == refusal(ask_one_guest, 3)
  }

  expect say(edit session, "why Miss Orme") == refusal(why_one, 3)
  expect say(edit session, "why not Mr Ashby") == refusal(why_one, 3)
  expect say(edit session, "ask me whether I passed the yellow spoon to Miss Lovell")
    .contains("passed it to Miss Lovell.\" (You knew that, so it costs nothing.)")
  expect say(edit session, "ask Mrs Ashby about her hands").contains("No gloves, and no teacup.")
  expect say(edit session, "ask the Captain about his gloves").contains("I have had the gloves on")
  expect say(edit session, "ask Mrs. Ashby red").contains("The red spoon never came to me.")
  expect say(edit session, "name Mrs Ashby").ends_with("You needed no help from Madame Lecoq.")
}

test "a guest answers to their own title, and to no other" {
  var session = supper(10, 4)
  expect say(edit session, "why Mr Orme").starts_with("Suppose Mr Orme were dead.")
  expect say(edit session, "why Mrs Orme") == refusal(why_one, 4)
  expect say(edit session, "ask Miss Fenn blue") == refusal(ask_one_guest, 4)
  expect say(edit session, "ask Dr Fenn blue").contains("The blue spoon never came to me.")
  expect say(edit session, "accuse Mr Orme").contains("A LUCKY GUESS. It was Mr Orme,")
}
