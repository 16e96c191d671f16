// What a question is about. One that could be about something else is refused.
import ./commands { parse }
import ./night { Spoon }
import ./playing { refusal, say, supper }
import ./reading { courtesy_titles, minor_words, question_in, reading, with_word }

const ask_one_thing = "Ask about one thing: red, yellow, green, blue, violet or hands."

// The minor words that get this question refused for its topic, wherever they're put after the
// person. Any other has to leave it the same question. Titles are tested in identity.tests.
fn words_that_blur(line: Str) -> Text {
  var blurring = List<Text>()
  for word in minor_words.filter(minor => not courtesy_titles.has(minor)) {
    readings = with_word(line, word)[1..].map(typed => reading(typed))
    if readings.all(read_as => read_as == :refused(:ask_what)) {
      blurring.push(word)
    } else {
      expect readings.all(read_as => read_as == reading(line))
    }
  }

  blurring.join(" ")
}

// A question names just one topic.

test "a question with no topic, or with two, is refused" {
  var session = supper(12, 3)
  for line in [
    "ask fenn",
    "fenn rde",
    "ask fenn what she was wearing",
    "ask fenn did she hold it",
    "ask fenn red blue",
    "ask fenn red tea",
    "ask fenn red and what she was holding",
  ] {
    expect say(edit session, line) == refusal(ask_one_thing, 3)
  }
}

test "no minor word is a topic by itself" {
  expect minor_words.filter(word => reading("ask me {word}") != :refused(:ask_what)) == []
}

test "gloves and tea are one question" {
  line = each(
    "orme hands",
    "ask orme about gloves or tea",
    "ask Mr Orme what he was holding",
    "ask orme if he was holding something else",
    "ask orme which spoon he took after the teacup",
  )
  expect parse(line) == :ask(:hands(:orme))
}

test "hold isn't a second question beside a color" {
  var session = supper(12, 3)
  answer = "\"I had the red spoon last, from Miss Lovell.\""
  expect say(edit session, "ask fenn red and what did she hold").contains(answer)
  expect say(edit session, "ask fenn did she hold the red spoon")
    .contains("{answer} (You knew that, so it costs nothing.)  [2 questions left.")
}

// A question about hands doesn't ask who.

test "a question about gloves or tea is refused just when it asks who" {
  (person, thing) = (each("fenn", "me"), each("glove", "gloves", "tea", "teacup", "cup"))
  expect words_that_blur("ask {person} {thing}") == "who whom whose"
  expect words_that_blur("ask {person} which spoon was held after the {thing}") == "who whom whose"
}

test "a question about hands that asks who is free, and leaves the proof within reach" {
  var session = supper(12, 3)
  for line in [
    "ask fenn who held those",
    "ask fenn who held these",
    "ask fenn who held the thing before her",
    "ask fenn who held before her",
    "ask fenn whose hand came after hers",
    "ask fenn who did she hand off to",
    "ask fenn who held the spoon after the teacup",
    "ask fenn who held the first spoon",
    "ask fenn who did you hand it to",
    "ask me who wore the gloves",
  ] {
    expect say(edit session, line) == refusal(ask_one_thing, 3)
  }

  expect say(edit session, "hint").contains("I should ask Mrs Ashby about hands.")
}

test "guests are asked only about their own hands" {
  var session = supper(3)
  for line in ["ask fenn who wore the gloves", "ask ashby to whom she passed the teacup"] {
    expect say(edit session, line) == refusal(ask_one_thing, 4)
  }

  for (line, answer) in [
    ("ask fenn who gave her the red spoon", "The red spoon never came to me."),
    ("ask orme which spoon he took after the teacup", "No gloves, and no teacup."),
    ("ask Miss Lovell if she was holding something else", "I have had the gloves on"),
    ("ask Mr Orme what he was holding", "so it costs nothing.)  [1 question left."),
  ] {
    expect say(edit session, line).contains(answer)
  }

  expect say(edit session, "why").contains("Cleared by answer 3: Ashby   Not cleared: Fenn, Lovell")
}

// A question about holding a spoon says which. The lines that are written out here have no "who",
// which would get them refused anyway.

test "a question about holding is refused just when it asks who, or may mean a spoon" {
  line = "ask {each("fenn", "me")} {each("hand", "hands", "held", "holding")}"
  expect words_that_blur(line)
    == "first it last next one other ribbon spoon spoons that them these thing this those who whom whose"
}

test "asking about holding a spoon isn't asking about gloves and tea" {
  var session = supper(3)
  for line in [
    "ask fenn if she held the first spoon",
    "ask fenn did you hand it to me",
    "ask fenn which spoons she held",
    "ask lovell if she held those",
    "ask crewe whether he was holding the thing",
  ] {
    expect say(edit session, line) == refusal(ask_one_thing, 4)
  }
}

test "a question about a spoon is never charged until it says which" {
  spoon = each(
    "the spoon",
    "any spoons",
    "it",
    "them",
    "this",
    "that",
    "these",
    "those",
    "the thing",
    "my one",
    "the first",
    "the next",
    "the last",
    "the other",
    "the ribbon",
  )

  lines = (minor_words + ["hand", "hands", "held", "holding"]).flat_map(verb => {
    [
      "ask fenn to {verb} {spoon}",
      "ask fenn if she {verb} {spoon}",
      "ask fenn was {spoon} in your {verb}",
    ]
  })

  expect lines.filter(line => question_in(line) is not none) == []
}

// A question about a spoon doesn't speak of wearing, cradling or drinking.

test "a question about a spoon is refused just when it speaks of wearing, cradling or drinking" {
  color = each(Spoon.all.map(spoon => "{spoon.name}") + ["purple"])
  expect words_that_blur("ask {each("fenn", "me")} {color}")
    == "cradle cradled cradling drank drink drinking wear wearing wore worn"
}

test "a question about a spoon and about wearing or drinking is refused whole" {
  var session = supper(12, 3)
  for line in [
    "ask fenn red and what she was wearing",
    "ask orme what he wore and who gave him blue",
    "ask lovell if she drank before green",
    "ask crewe what he cradled before the purple spoon",
    "ask me red and what I wore",
  ] {
    expect say(edit session, line) == refusal(ask_one_thing, 3)
  }

  for (line, answer) in [
    ("hint", "I should ask Mrs Ashby about hands."),
    ("ask crewe if he was wearing the gloves", "I have had the gloves on"),
    ("ask lovell if she cradled the teacup", "just before I took the green spoon."),
  ] {
    expect say(edit session, line).contains(answer)
  }
}

test "a question is read by its topic, and is still refused if it's repeated with a second" {
  var session = supper(10)
  expect say(edit session, "ask fenn about the spoon before blue").contains("The blue spoon never")
  expect say(edit session, "ask fenn blue and what she wore") == refusal(ask_one_thing, 3)
  expect say(edit session, "ask Dr Fenn blue").contains("so it costs nothing.)  [3 questions left.")
}
