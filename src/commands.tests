// The forms that a command may take. The reasons for refusing one are tested in identity.tests,
// topics.tests and vocabulary.tests, and only their order is tested here.
import ./night { Spoon }
import ./reading { reading }

test "a question may be short or a whole sentence" {
  line = each(
    "ask fenn red",
    "fenn red",
    "ask red fenn",
    "  ASK Dr. Fenn about the red spoon? ",
    "ask the doctor: did you pass me the red one",
  )

  expect parse(line) == :ask(:spoon(:fenn, :red))
}

test "every person and spoon is known by name" (person: Person, spoon: Spoon) {
  expect parse("ask {person.name} {spoon.name}") == :ask(:spoon(person, spoon))
  expect parse("name {person.name}") == :accuse(person)
}

test "name and accuse take a person, as in name me" {
  verb = each("name", "accuse")
  expect parse("{verb} me") == :accuse(:you)
  expect parse("{verb} myself!") == :accuse(:you)
  expect parse("{verb} the doctor") == :accuse(:fenn)
}

test "why takes one person, as name does" {
  (why, person) = (each("why", "why not"), each(Person.all))
  expect parse("{why} {person.name}") == :why_not(person)
  expect parse("{why} me") == :why_not(:you)
  expect parse("{why} the Captain?") == :why_not(:crewe)
}

test "why may still come up in a question" {
  expect parse("ask fenn why she wore gloves") == :ask(:hands(:fenn))
}

test "the other commands are single words" {
  expect ["look", "notes", "rules", "hint", "help", "?", "quit", " "].map(line => parse(line))
    == [:look, :notes, :rules, :hint, :help, :help, :quit, :blank]
  expect parse(each("why", " Why? ")) == :who_is_cleared
  expect parse(each("quit stalling", "hint me", "fenn")) fails :unknown
}

test "whatever follows ask, it never ends the game" (rest: Text) {
  command: Command? = parse("ask {rest}") catch _ { none }
  expect command is none | some(:ask(_))
}

test "a question with several faults gets the message for the one that's checked first" {
  for (line, mistake) in [
    // Whom it's for comes first,
    ("ask her red blue spon", Misunderstanding.ask_whom),
    ("ask fenn orme red blue spon", :ask_whom),
    ("ask fenn orme red spon", :ask_whom),
    ("ask miss fenn who wore gloves", :ask_whom),
    // then whether it names one topic,
    ("ask fenn red blue spon", :ask_what),
    ("ask fenn spon", :ask_what),
    ("ask fenn or me red blue", :ask_what),
    // then whether each word is known,
    ("ask fenn red wearing spon", :strange_word),
    ("ask fenn who held the rde spoon", :strange_word),
    ("ask fenn who held spoon 3", :strange_word),
    ("ask fenn who held the 🔴 spoon", :strange_word),
    ("ask fenn did you hand me the bleu one", :strange_word),
    ("ask fenn or me red spon", :strange_word),
    // then whether it could mean another topic,
    ("ask fenn or me red wearing", :ask_what),
    ("ask fenn or me who wore gloves", :ask_what),
    // and "or me" comes last.
    ("ask fenn red or me", :ask_whom),
  ] {
    expect (line, reading(line)) == (line, :refused(mistake))
  }
}
