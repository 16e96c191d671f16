// Reads what the player types. A question can't be taken back, nor can a name, so a line that could
// mean two things is refused. This is the grammar, and the words are in vocabulary.stet.
import ./identity { has_nobody_but }
import ./night { Person }
import ./testimony { Question }
import ./vocabulary {
  Topic, goes_with_a_name, is_gloves_or_tea, is_known, person_called, person_mentioned, spoon_words,
  topic_called, wearing_or_drinking_words, who_words,
}

pub type Command =
  | ask(Question)
  | accuse(Person)
  | who_is_cleared
  | why_not(Person)
  | look
  | notes
  | rules
  | hint
  | help
  | quit
  | blank

// Why a line is refused. `host.correction` has the message for each.
pub type Misunderstanding = unknown | strange_word | ask_whom | ask_what | name_whom | why_whom

pub fn parse(line: Str) -> Command {
  // Nobody is named or supposed dead, and no guest is questioned, by a line that has another
  // guest's title or surname.
  claim if succeeds and result is :accuse(person) | :why_not(person) {
    has_nobody_but(words_in(line.lower_ascii()), person)
  }

  claim if succeeds and result is :ask(question) and question.witness() != :you {
    has_nobody_but(words_in(line.lower_ascii()), question.witness())
  }

  lowered = line.lower_ascii()
  words = words_in(lowered)
  match words {
    [] => if line.is_blank() { :blank } else { :help }
    ["look"] | ["spoons"] => :look
    ["notes"] => :notes
    ["rules"] => :rules
    ["hint"] => :hint
    ["help"] => :help
    ["quit"] | ["exit"] => :quit
    ["name" | "accuse", ..] => :accuse(parse_name(words[1..]) else fail Misunderstanding.name_whom)
    ["why"] => :who_is_cleared
    ["why", "not", ..] => :why_not(parse_name(words[2..]) else fail Misunderstanding.why_whom)
    ["why", ..] => :why_not(parse_name(words[1..]) else fail Misunderstanding.why_whom)
    ["ask", ..] => :ask(parse_question(words[1..]))
    // The word "ask" may be left out of a question that's just a person and a topic.
    [who, _] if person_called(who) is not none => :ask(parse_question(words))
    else => fail Misunderstanding.unknown
  }
}

const separators = ascii_set(" \t.,;:!?'\"")

fn words_in(line: Str) -> List<Str> {
  line.split_in(separators).filter(word => not word.is_empty())
}

// A name ends the game, so nothing but "the" or that person's own title may stand beside it.
fn parse_name(words: [Str]) -> Person? {
  names = words.filter(word => not goes_with_a_name(word))
  people = names.filter_map(word => person_called(word))
  person = try only(people)
  if people.size < names.size or mentions_another_guest(words, person) { none } else { person }
}

fn parse_question(words: [Str]) -> Question {
  // The question goes to the first person who is named, and never to one who comes up later.
  claim if succeeds {
    words.filter_map(word => person_called(word)).first() == result.witness()
  }

  // No word is passed over that could have meant another topic, or if a guest is asked, another
  // guest.
  claim if succeeds {
    every word in words {
      is_known(word)
        and (person_called(word) is not some(person)
          or person == :you
          or result.witness() == :you
          or person == result.witness())
        and (topic_called(word) is not some(topic) or result == topic.put_to(result.witness()))
    }
  }

  // Nor is another guest's title.
  claim if succeeds and result.witness() != :you { has_nobody_but(words, result.witness()) }

  // People speak only for their own hands, so a question about hands never asks who.
  claim if succeeds and result is :hands(_) {
    every word in words { word is not "who" | "whom" | "whose" }
  }

  // A line with several faults gets the message for the first that's found, so these checks can't
  // be reordered or merged without changing what a player is told. NOTES.md gives the order.
  witness = sole_witness(words) else fail Misunderstanding.ask_whom
  topic = sole_topic(words) else fail Misunderstanding.ask_what
  if not words.all(word => is_known(word)) { fail Misunderstanding.strange_word }

  // Every word is known, and yet together they may hide a second topic or a second guest.
  if could_mean_another_topic(words, topic) { fail Misunderstanding.ask_what }
  if could_mean_orme(words) { fail Misunderstanding.ask_whom }

  topic.put_to(witness)
}

// The person whom the question is for, unless that's unclear.
fn sole_witness(words: [Str]) -> Person? {
  witness = try opening_person(words)

  // Asking yourself is free, whoever else comes into it.
  if witness != :you and mentions_another_guest(words, witness) { none } else { witness }
}

// The person whom the sentence begins with. "Her who gave Orme the red spoon" begins with nobody.
fn opening_person(words: [Str]) -> Person? {
  claim result is none or result == words.filter_map(word => person_called(word)).first()

  for word in words {
    if person_called(word) is some(person) { return person }
    if not goes_with_a_name(word) and word != "about" and topic_called(word) is none { return none }
  }

  none
}

// "Me" and "you" aren't a second guest.
fn mentions_another_guest(words: [Str], person: Person) -> Bool {
  words.any(word => person_mentioned(word) is some(other) and other != :you and other != person)
}

// "Orme" with a stray space is "or me", two known words in which `mentions_another_guest` sees no
// guest. It's refused whoever is asked.
fn could_mean_orme(words: [Str]) -> Bool {
  for at in 1..words.size {
    if words[at - 1] == "or" and words[at] == "me" { return true }
  }

  false
}

fn sole_topic(words: [Str]) -> Topic? { only(words.filter_map(word => topic_called(word))) }

// Whether a sentence that names just this topic could still be asking about another.
fn could_mean_another_topic(words: [Str], topic: Topic) -> Bool {
  if topic is :spoon(_) {
    return words.any(word => wearing_or_drinking_words.has(word))
  }

  // People speak only for their own hands, so "who" is asking about something else.
  if words.any(word => who_words.has(word)) { return true }

  // Spoons are held and handed too, so "if she held it" has yet to say what it's about.
  words.any(word => spoon_words.has(word)) and not words.any(word => is_gloves_or_tea(word))
}

// The one item, however often it's repeated.
fn only<T: Equal + Copy>(items: [T]) -> T? {
  first = try items.first()
  if items.all(item => item == first) { first } else { none }
}
