// Reads what the player types. A question can't be taken back, nor can a name, so a line that could
// mean two things is refused.
import ./night { Person, Spoon }
import ./testimony { Question }

pub type Command =
  | ask(Question)
  | accuse(Person)
  | look
  | notes
  | rules
  | hint
  | help
  | quit
  | blank

pub type Misunderstanding = unknown | ask_whom | ask_what | name_whom

fn person_called(word: Str) -> Person? {
  match word {
    "me" | "myself" | "you" => :you
    "captain" => :crewe
    "doctor" | "dr" => :fenn
    else => Person.from_name(word)
  }
}

type Topic = hands | spoon(Spoon)

fn topic_called(word: Str) -> Topic? {
  match word {
    "hand" | "hands" | "glove" | "gloves" | "tea" | "teacup" | "cup" | "held" | "holding" => :hands
    "purple" => :spoon(:violet)
    else => :spoon(try Spoon.from_name(word))
  }
}

// The one item, however often it's repeated.
fn only<T: Equal + Copy>(items: [T]) -> T? {
  first = try items.first()
  if items.all(item => item == first) { first } else { none }
}

fn parse_question(words: [Str]) -> Question {
  // In "ask Fenn did you pass me the red spoon", the pronouns aren't who is being asked.
  people = words.filter_map(word => person_called(word))
  guests = people.filter(person => person != :you)
  witness =
    only(if guests.is_empty() { people } else { guests }) else fail Misunderstanding.ask_whom
  topic = only(words.filter_map(word => topic_called(word))) else fail Misunderstanding.ask_what
  match topic {
    :hands => :hands(witness)
    :spoon(spoon) => :spoon(witness, spoon)
  }
}

// A name ends the game, so nothing but a title may stand beside it.
fn parse_name(words: [Str]) -> Person {
  names = words.filter(word => word is not "the" | "mr" | "mrs" | "miss")
  people = names.filter_map(word => person_called(word))
  if people.size < names.size { fail Misunderstanding.name_whom }
  only(people) else fail Misunderstanding.name_whom
}

const separators = ascii_set(" \t.,;:!?'\"")

pub fn parse(line: Str) -> Command {
  lowered = line.lower_ascii()
  words = lowered.split_in(separators).filter(word => not word.is_empty())
  match words {
    [] => if line.is_blank() { :blank } else { :help }
    ["look"] | ["spoons"] => :look
    ["notes"] => :notes
    ["rules"] => :rules
    ["hint"] => :hint
    ["help"] => :help
    ["quit"] | ["exit"] => :quit
    ["name" | "accuse", ..] => :accuse(parse_name(words[1..]))
    ["ask", ..] => :ask(parse_question(words[1..]))
    // The word "ask" may be left out of a question that's just a person and a topic.
    [who, _] if person_called(who) is not none => :ask(parse_question(words))
    else => fail Misunderstanding.unknown
  }
}
