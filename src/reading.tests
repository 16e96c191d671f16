// How the tests try lines on the parser alone, with no supper.
import ./commands { Command, Misunderstanding, parse }
import ./testimony { Question }
import ./vocabulary

pub type Reading = obeyed(Command) | refused(Misunderstanding)

// What `parse` makes of the line, as a value that can be compared or put in a list.
pub fn reading(line: Str) -> Reading {
  command = parse(line) catch mistake { return :refused(mistake) }
  :obeyed(command)
}

// The question that the line would be charged for. Asking yourself is free.
pub fn question_in(line: Str) -> Question? {
  :obeyed(:ask(question)) = reading(line) else return none
  if question.witness() == :you { none } else { question }
}

// The line with the word put in at each place after its first word.
pub fn with_word(line: Str, word: Str) -> List<Text> {
  words = line.words().list()
  List.filled_by(words.size, at => "{words[..=at].join(" ")} {word} {words[at + 1..].join(" ")}")
}

pub const courtesy_titles: List<Text> = ["mr", "mrs", "miss"]

// Every known word that names no person and no topic, in alphabetical order.
pub const minor_words = (vocabulary.small_words.keys() + courtesy_titles).sorted()
