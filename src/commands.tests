test "a question may be short or a whole sentence" {
  line = each(
    "ask fenn red",
    "fenn red",
    "  ASK Dr. Fenn about the red spoon? ",
    "ask the doctor: did you pass me the red one",
  )

  expect parse(line) == :ask(:spoon(:fenn, :red))
}

test "gloves and tea are one question" {
  line = each("orme hands", "ask orme about gloves or tea", "ask Mr Orme what he was holding")
  expect parse(line) == :ask(:hands(:orme))
}

test "every person and spoon is known by name" (person: Person, spoon: Spoon) {
  expect parse("ask {person.name} {spoon.name}") == :ask(:spoon(person, spoon))
  expect parse("name {person.name}") == :accuse(person)
}

test "a question that could mean two things is refused" {
  expect parse(each("ask", "ask fen red", "ask fenn orme red")) fails :ask_whom
  expect parse(
    each("ask fenn", "fenn rde", "ask fenn red blue", "ask fenn red tea")
  ) fails :ask_what
}

test "a name has to be unmistakable" {
  expect parse("name Miss Lovell") == :accuse(:lovell)
  expect parse("accuse myself!") == :accuse(:you)
  expect parse(each("name", "name not fenn", "name fenn or orme", "name fenn me")) fails :name_whom
  expect parse("fenn") fails :unknown
}

test "the other commands are single words" {
  expect ["look", "notes", "rules", "hint", "help", "?", "quit", " "].map(line => parse(line))
    == [:look, :notes, :rules, :hint, :help, :help, :quit, :blank]
  expect parse("quit stalling") fails :unknown
}

test "whatever follows ask, it never ends the game" (rest: Text) {
  command: Command? = parse("ask {rest}") catch _ { none }
  expect command is none | some(:ask(_))
}
