// Whom a line is about. One that could be about someone else is refused.
import ./commands { parse }
import ./playing { refusal, say, supper }
import ./reading { minor_words, question_in, reading, with_word }

const name_one = "Name one person, and nothing more: Ashby, Crewe, Fenn, Lovell, Orme or me."
const why_one = "Say \"why\" alone, or with one person, as in \"why fenn\" or \"why me\"."
const ask_one_guest = "Begin with the one whom you're asking, and name no other guest: Ashby, Crewe, Fenn, Lovell or Orme."

// A name or a why takes just one person.

test "a name has to be unmistakable" {
  expect parse(each("name", "name not fenn", "name fenn or orme", "name fenn me")) fails :name_whom
}

test "a why with anything but one person is refused, and told what to say" {
  var session = supper(12)
  for rest in [
    "fenn orme", "fen", "fenn red", "red", "not", "not not fenn", "fenn not", "the", "or me",
  ] {
    expect say(edit session, "why {rest}") == refusal(why_one, 4)
  }
}

// A question begins with the one who is asked.

test "a question that doesn't begin with a person is refused" {
  line = each(
    "ask",
    "ask fen red",
    "ask fen did you pass the red spoon to Orme",
    "ask or me did you pass the red spoon to Fenn",
  )

  expect parse(line) fails :ask_whom
}

test "a guest who is only spoken of isn't the one who is asked" {
  expect parse("ask me whether I passed the yellow spoon to Lovell") == :ask(:spoon(:you, :yellow))
  expect parse("ask her whether she passed the red spoon to Orme") fails :ask_whom
}

test "whoever else is addressed, the guest in the rest of the sentence is never asked" {
  guest = each(Person.all[1..]).name
  rest =
    each("did you pass red to {guest}", "was it {guest} in the gloves", "did {guest} wear gloves")
  lines = (minor_words + ["", "me", "myself", "you"]).flat_map(word => {
    ["ask {word} {rest}", "ask the {word} one {rest}"]
  })

  expect lines.filter(line => question_in(line) is not none) == []
}

// A question to a guest has no second guest.

test "a question with a second guest is refused, though it may speak of you and me" {
  expect parse(each("ask fenn orme red", "ask fenn did you pass red to Orme")) fails :ask_whom
  expect parse("ask fenn did you pass red to me") == :ask(:spoon(:fenn, :red))
}

test "or me could be Orme, and is refused whoever is asked" {
  expect parse("ask {each(Person.all).name} did you pass red to or me") fails :ask_whom
}

// A title belongs to one guest.

test "everyone can be named and supposed dead as the screen calls them" {
  person = each(Person.all)
  expect parse("name {cast.full_name(person)}") == :accuse(person)
  expect parse("why {cast.full_name(person)}") == :why_not(person)
}

fn title_on_screen(guest: Person) -> Str { cast.full_name(guest).cut(' ').0 }

test "another guest's title is refused wherever it stands, just as their surname is" {
  (person, other) = (each(Person.all), each(Person.all[1..]))
  (opening, rest) = each(
    ("name", ""),
    ("accuse the", ""),
    ("why", ""),
    ("why not", ""),
    ("ask", "red"),
    ("ask about", "'s gloves"),
    ("ask", ""),
    ("ask", "red or blue"),
    ("ask", "red spon"),
  )
  if person == other or (person == :you and opening.starts_with("ask")) { return }

  for name in [cast.surname(person), cast.full_name(person)] {
    line = "{opening} {name} {rest}"
    readings = with_word(line, title_on_screen(other)).map(typed => reading(typed))
    expect readings.all(read_as => read_as is :refused(_))
    expect readings == with_word(line, cast.surname(other)).map(typed => reading(typed))
  }
}

test "Mr, Mrs and Miss name nobody by themselves, and may come up in a question to yourself" {
  title = each("Mr", "Mrs", "Miss")
  expect parse("name {title}") fails :name_whom
  expect parse("why {title}") fails :why_whom
  expect parse("ask {title} red") fails :ask_whom
  expect parse("ask myself if {title} Orme had blue") == :ask(:spoon(:you, :blue))
  for line in with_word("ask me red", title) { expect parse(line) == :ask(:spoon(:you, :red)) }
}

test "a name with someone else's title doesn't end the game" {
  var session = supper(12, 3)
  for line in [
    "name Mrs Crewe",
    "name Dr Crewe",
    "accuse Miss Ashby",
    "name Mr. Fenn",
    "name mr me",
    "name mr",
    "name mrs",
  ] {
    expect say(edit session, line) == refusal(name_one, 3)
  }

  expect say(edit session, "name Mrs Ashby").contains("A LUCKY GUESS. It was Mrs Ashby,")
}

test "a question or a why with someone else's title is free, and isn't help" {
  var session = supper(12, 3)
  for line in [
    "ask miss about Orme's gloves",
    "ask Mrs Crewe red",
    "ask fenn if she passed red to miss",
    "ask mr red",
  ] {
    expect say(edit session, line) == refusal(ask_one_guest, 3)
  }

  expect say(edit session, "why Miss Orme") == refusal(why_one, 3)
  expect say(edit session, "why not Mr Ashby") == refusal(why_one, 3)
  expect say(edit session, "ask me whether I passed the yellow spoon to Miss Lovell")
    .contains("passed it to Miss Lovell.\" (You knew that, so it costs nothing.)")
  expect say(edit session, "ask Mrs Ashby about her hands").contains("No gloves, and no teacup.")
  expect say(edit session, "ask the Captain about his gloves").contains("I have had the gloves on")
  expect say(edit session, "ask Mrs. Ashby red").contains("The red spoon never came to me.")
  expect say(edit session, "name Mrs Ashby").ends_with("You needed no help from Madame Lecoq.")
}

test "a guest answers to their own title, and to no other" {
  var session = supper(10)
  expect say(edit session, "why Mr Orme").starts_with("Suppose Mr Orme were dead.")
  expect say(edit session, "why Mrs Orme") == refusal(why_one, 4)
  expect say(edit session, "ask Miss Fenn blue") == refusal(ask_one_guest, 4)
  expect say(edit session, "ask Dr Fenn blue").contains("The blue spoon never came to me.")
  expect say(edit session, "accuse Mr Orme").contains("A LUCKY GUESS. It was Mr Orme,")
}
