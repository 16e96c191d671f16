// The people at the table, and how they put their answers.
import ./night { Person }
import ./testimony { Holding, Passing, Question, Testimony }

pub table surname(person: Person) -> Str {
  :you    => "you"
  :ashby  => "Ashby"
  :crewe  => "Crewe"
  :fenn   => "Fenn"
  :lovell => "Lovell"
  :orme   => "Orme"
}

pub table full_name(person: Person) -> Str {
  :you    => "you"
  :ashby  => "Mrs Ashby"
  :crewe  => "Captain Crewe"
  :fenn   => "Dr Fenn"
  :lovell => "Miss Lovell"
  :orme   => "Mr Orme"
}

// As in "a, b or c".
pub fn listed(items: [Text], conjunction: Str) -> Text {
  if items.size <= 1 { return items.join("") }
  "{items[..items.size - 1].join(", ")} {conjunction} {items[items.size - 1]}"
}

// What follows "ask" in a sentence.
pub fn about(question: Question) -> Text {
  match question {
    :hands(person) => "{full_name(person)} about hands"
    :spoon(person, spoon) => "{full_name(person)} about the {spoon.name} spoon"
  }
}

// None of these shows a hand, or depends on who is dead.
fn gestures(person: Person) -> [Str; 2] {
  match person {
    :you => ["You think back.", "You shut your eyes and remember."]
    :ashby => [
      "Mrs Ashby looks at you as she might at a tradesman's bill.",
      "Mrs Ashby's jet beads click as she turns her head.",
    ]
    :crewe => [
      "Captain Crewe gives it like an entry in the log.",
      "Captain Crewe has been listening to the rain, and comes back slowly.",
    ]
    :fenn => [
      "Dr Fenn opens her eyes. She was only resting them.",
      "Dr Fenn answers in the voice that she keeps for relatives.",
    ]
    :lovell => [
      "Miss Lovell laughs, and then sees that nobody else has.",
      "Miss Lovell leans in, as though it were gossip.",
    ]
    :orme => [
      "Mr Orme tilts his head, as if the question were slightly flat.",
      "Mr Orme apologizes, for nothing in particular.",
    ]
  }
}

fn holding_words(held: Holding) -> Text {
  match held {
    :nothing => "No gloves, and no teacup. I held nothing but spoons."
    :gloves => "I have had the gloves on the whole time."
    :teacup(spoon) => "I cradled the teacup, just before I took the {spoon.name} spoon."
  }
}

fn passing_words(spoon: Str, part: Passing) -> Text {
  match part {
    :never_had_it => "The {spoon} spoon never came to me."
    :started(to) => "I had the {spoon} spoon first, and passed it to {full_name(to)}."
    :passed(from, to) =>
      "I had the {spoon} spoon from {full_name(from)}, and passed it to {full_name(to)}."
    :ended(from) => "I had the {spoon} spoon last, from {full_name(from)}."
  }
}

// `turn` only varies the gesture.
pub fn spoken(testimony: Testimony, turn: Size) -> Text {
  words = match testimony {
    :held(_, held) => holding_words(held)
    :handled(_, spoon, part) => passing_words(spoon.name, part)
  }

  "{gestures(testimony.question().witness())[turn % 2]} \"{words}\""
}
