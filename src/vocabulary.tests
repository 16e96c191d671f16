// A word that the host doesn't know is never skipped, so a slip doesn't cost a question.
import ./commands { parse }
import ./reading { courtesy_titles, minor_words, question_in }

test "each word is listed once, and has one meaning" {
  listed = filler_words + spoon_words + wearing_or_drinking_words + who_words + courtesy_titles
  expect listed.size == Set.of(listed).size and listed.all(word => is_known(word))
  expect listed.all(word => person_called(word) is none and topic_called(word) is none)
}

// Each of these would be a good question if its unknown word were skipped.
test "a misspelled word doesn't leave the rest of a sentence to ask something else" {
  line = each(
    "ask fenn if she held rde",
    "ask fenn did you hand me bleu",
    "ask fenn red or bleu",
    "ask fenn did you pass the red spoon to Orm",
  )

  expect parse(line) fails :strange_word
}

test "a number, a picture or a word in another alphabet isn't skipped" {
  line = each("ask fenn if she held 3", "ask fenn if she held 🔴", "ask fenn red or синий")

  expect parse(line) fails :strange_word
}

const plain_questions: List<(Text, Question)> = [
  ("fenn red", :spoon(:fenn, :red)),
  ("orme hands", :hands(:orme)),
  ("ask crewe tea", :hands(:crewe)),
  ("ask Mrs Ashby about the yellow spoon", :spoon(:ashby, :yellow)),
  ("ask Miss Lovell who gave her the purple one", :spoon(:lovell, :violet)),
  ("ask the captain whether he ever touched blue", :spoon(:crewe, :blue)),
  ("ask Dr Fenn - didn't you pass me green?", :spoon(:fenn, :green)),
  ("ask Mr Orme if he was wearing the gloves", :hands(:orme)),
  ("ask about Lovell's teacup, please", :hands(:lovell)),
]

test "a word that's neither English nor punctuation is never passed over" (stray: Char) {
  if stray.lower_ascii() is 'a'..='z' or " \t.,;:!?'\"-–—&/".contains("{stray}") { return }

  words = each(plain_questions).0.words().list()
  for at in 1..=words.size {
    expect question_in("{words[..at].join(" ")} {stray} {words[at..].join(" ")}") is none
  }
}

// Every line that's one slip from this one: a key missed, added, mistaken or swapped with the next.
fn slips(line: Str) -> List<Text> {
  var lines = List<Text>()
  for at in 0..line.size {
    (before, after) = (line[..at], line[at + 1..])
    lines.push("{before}{after}")
    if after.size > 0 {
      lines.push("{before}{after[..1]}{line[at..=at]}{after[1..]}")
    }

    for key in "abcdefghijklmnopqrstuvwxyz 3,".chars {
      lines.push("{before}{key}{after}")
      lines.push("{before}{line[at..=at]}{key}{after}")
    }
  }

  lines
}

test "a slip in a question never buys a different one" {
  (line, meant) = each(plain_questions)
  expect question_in(line) == meant
  expect slips(line).filter(typed => question_in(typed) is some(asked) and asked != meant) == []
}

test "a slip in a free line never makes it cost a question" {
  line = each(
    "notes",
    "name fenn",
    "why not fenn",
    "why fenn red",
    "ask me about my gloves",
    "ask fenn red or blue",
    "ask ashby and lovell about green",
    "ask fenn did you pass the red spoon to orme",
    "ask orme did crewe give you the violet one",
    "ask the captain if the doctor had yellow",
    "ask lovell who was holding the green spoon",
    "ask ashby did you take blue after the teacup",
  )

  expect question_in(line) is none
  expect slips(line).filter(typed => question_in(typed) is not none) == []
}

test "no minor word is a slip for a guest, a spoon or a thing that's held" {
  word = each(
    Person.all[1..].map(guest => "{guest.name}")
      + Spoon.all.map(spoon => "{spoon.name}")
      + ["captain", "doctor", "purple", "gloves", "teacup", "tea", "cup"]
  )
  expect slips(word).filter(typed => minor_words.has(typed)) == []
}
