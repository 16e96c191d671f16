import ./night { Spoon }
import ./reading { minor_words, question_in, reading }

test "a question may be short or a whole sentence" {
  line = each(
    "ask fenn red",
    "fenn red",
    "ask red fenn",
    "  ASK Dr. Fenn about the red spoon? ",
    "ask the doctor: did you pass me the red one",
  )

  expect parse(line) == :ask(:spoon(:fenn, :red))
}

test "every person and spoon is known by name" (person: Person, spoon: Spoon) {
  expect parse("ask {person.name} {spoon.name}") == :ask(:spoon(person, spoon))
  expect parse("name {person.name}") == :accuse(person)
}

test "name and accuse take a person, as in name me" {
  verb = each("name", "accuse")
  expect parse("{verb} me") == :accuse(:you)
  expect parse("{verb} myself!") == :accuse(:you)
  expect parse("{verb} the doctor") == :accuse(:fenn)
}

test "why takes one person, as name does" {
  (why, person) = (each("why", "why not"), each(Person.all))
  expect parse("{why} {person.name}") == :why_not(person)
  expect parse("{why} me") == :why_not(:you)
  expect parse("{why} the Captain?") == :why_not(:crewe)
}

test "why may still come up in a question" {
  expect parse("ask fenn why she wore gloves") == :ask(:hands(:fenn))
}

test "the other commands are single words" {
  expect ["look", "notes", "rules", "hint", "help", "?", "quit", " "].map(line => parse(line))
    == [:look, :notes, :rules, :hint, :help, :help, :quit, :blank]
  expect parse(each("why", " Why? ")) == :who_is_cleared
  expect parse(each("quit stalling", "hint me", "fenn")) fails :unknown
}

test "whatever follows ask, it never ends the game" (rest: Text) {
  command: Command? = parse("ask {rest}") catch _ { none }
  expect command is none | some(:ask(_))
}

test "a misspelled word doesn't leave the rest of a sentence to ask something else" {
  line = each(
    "ask fenn who held the rde spoon",
    "ask fenn did you hand me the bleu one",
    "ask fenn red or bleu",
  )

  expect question_in(line) is none
}

// Every line that's one slip from this one: a key missed, added, mistaken or swapped with the next.
fn slips(line: Str) -> List<Text> {
  var lines = List<Text>()
  for at in 0..line.size {
    (before, after) = (line[..at], line[at + 1..])
    lines.push("{before}{after}")
    if after.size > 0 {
      lines.push("{before}{after[..1]}{line[at..=at]}{after[1..]}")
    }

    for key in "abcdefghijklmnopqrstuvwxyz 3,".chars {
      lines.push("{before}{key}{after}")
      lines.push("{before}{line[at..=at]}{key}{after}")
    }
  }

  lines
}

const plain_questions: List<(Text, Question)> = [
  ("fenn red", :spoon(:fenn, :red)),
  ("orme hands", :hands(:orme)),
  ("ask crewe tea", :hands(:crewe)),
  ("ask Mrs Ashby about the yellow spoon", :spoon(:ashby, :yellow)),
  ("ask Miss Lovell who gave her the purple one", :spoon(:lovell, :violet)),
  ("ask the captain whether he ever touched blue", :spoon(:crewe, :blue)),
  ("ask Dr Fenn - didn't you pass me green?", :spoon(:fenn, :green)),
  ("ask Mr Orme if he was wearing the gloves", :hands(:orme)),
  ("ask about Lovell's teacup, please", :hands(:lovell)),
]

test "a slip in a question never buys a different one" {
  (line, meant) = each(plain_questions)
  expect question_in(line) == meant
  expect slips(line).filter(typed => question_in(typed) is some(asked) and asked != meant) == []
}

test "a slip in a free line never makes it cost a question" {
  line = each(
    "notes",
    "name fenn",
    "why not fenn",
    "why fenn red",
    "ask me about my gloves",
    "ask fenn red or blue",
    "ask ashby and lovell about green",
    "ask fenn did you pass the red spoon to orme",
    "ask orme did crewe give you the violet one",
    "ask the captain if the doctor had yellow",
    "ask lovell who was holding the green spoon",
    "ask ashby did you take blue after the teacup",
  )

  expect question_in(line) is none
  expect slips(line).filter(typed => question_in(typed) is not none) == []
}

test "no small word is a slip for a guest, a spoon or a thing that's held" {
  word = each(
    Person.all[1..].map(guest => "{guest.name}")
      + Spoon.all.map(spoon => "{spoon.name}")
      + ["captain", "doctor", "purple", "gloves", "teacup", "tea", "cup"]
  )
  expect slips(word).filter(typed => minor_words.has(typed)) == []
}

test "a number, a picture or a word in another alphabet isn't skipped" {
  line =
    each("ask fenn who held spoon 3", "ask fenn who held the 🔴 spoon", "ask fenn red or синий")

  expect parse(line) fails :strange_word
}

test "a word that's neither English nor punctuation is never passed over" (stray: Char) {
  if stray.lower_ascii() is 'a'..='z' or " \t.,;:!?'\"-–—&/".contains("{stray}") { return }

  words = each(plain_questions).0.words().list()
  for at in 1..=words.size {
    expect question_in("{words[..at].join(" ")} {stray} {words[at..].join(" ")}") is none
  }
}

test "a question with several faults gets the message for the one that's checked first" {
  for (line, mistake) in [
    // Whom it's for comes first,
    ("ask her red blue spon", Misunderstanding.ask_whom),
    ("ask fenn orme red blue spon", :ask_whom),
    ("ask fenn orme red spon", :ask_whom),
    ("ask miss fenn who wore gloves", :ask_whom),
    // then whether it names one topic,
    ("ask fenn red blue spon", :ask_what),
    ("ask fenn spon", :ask_what),
    ("ask fenn or me red blue", :ask_what),
    // then whether each word is known,
    ("ask fenn red wearing spon", :strange_word),
    ("ask fenn who held spon", :strange_word),
    ("ask fenn or me red spon", :strange_word),
    // then whether it could mean another topic,
    ("ask fenn or me red wearing", :ask_what),
    ("ask fenn or me who wore gloves", :ask_what),
    // and "or me" comes last.
    ("ask fenn red or me", :ask_whom),
  ] {
    expect (line, reading(line)) == (line, :refused(mistake))
  }
}
