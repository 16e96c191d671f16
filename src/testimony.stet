// What can be asked, and what is answered.
import ./night { Hands, Night, Person, Route, Spoon }

pub type Question = hands(Person) | spoon(Person, Spoon)

// The spoon is the one that was taken just after the teacup.
pub type Holding = nothing | gloves | teacup(Spoon)

// Someone's part in a spoon's route.
pub type Passing =
  | never_had_it
  | started(to: Person)
  | passed(from: Person, to: Person)
  | ended(from: Person)

pub type Testimony = held(Person, Holding) | handled(Person, Spoon, Passing)

pub fn Question.witness(self) -> Person {
  match self {
    :hands(person) | :spoon(person, _) => person
  }
}

pub fn Testimony.question(self) -> Question {
  match self {
    :held(person, _) => :hands(person)
    :handled(person, spoon, _) => :spoon(person, spoon)
  }
}

pub fn questions_for(person: Person) -> List<Question> {
  [Question.hands(person)] + Spoon.all.map(spoon => Question.spoon(person, spoon))
}

pub fn all_questions() -> List<Question> {
  claim every question: Question { result.has(question) }

  Person.all.flat_map(person => questions_for(person))
}

pub fn holding(hands: Hands, person: Person) -> Holding {
  if hands.gloved == person { return :gloves }
  if hands.teacup.holder == person { :teacup(hands.teacup.before) } else { :nothing }
}

pub fn passing(route: Route, person: Person) -> Passing {
  if person == route.first { return :started(route.second) }
  if person == route.second { return :passed(route.first, route.third else route.last) }
  if route.third == person { return :passed(route.second, route.last) }
  if person == route.last { :ended(route.third else route.second) } else { :never_had_it }
}

// What the words of a testimony mean, said without the code that gives it.
pub spec fn is_true(testimony: Testimony, night: Night) -> Bool {
  hands = night.hands
  match testimony {
    :held(person, :gloves) => hands.gloved == person
    :held(person, :teacup(spoon)) => hands.teacup.holder == person and hands.teacup.before == spoon
    :held(person, :nothing) => hands.gloved != person and hands.teacup.holder != person
    :handled(person, spoon, part) => is_true_of_route(person, part, night.route(spoon).people())
  }
}

pub spec fn is_true_of_route(person: Person, part: Passing, people: [Person]) -> Bool {
  match part {
    :never_had_it => not people.has(person)
    :started(to) => people.size >= 2 and people[0] == person and people[1] == to
    :ended(from) =>
      people.size >= 2 and people[people.size - 2] == from and people[people.size - 1] == person
    :passed(from, to) => any at in 1..people.size - 1 {
      people[at - 1] == from and people[at] == person and people[at + 1] == to
    }
  }
}

pub fn answer(night: Night, question: Question) -> Testimony {
  // Everyone answers what they were asked, and tells the truth.
  claim result.question() == question
  claim is_true(result, night)

  match question {
    :hands(person) => :held(person, holding(night.hands, person))
    :spoon(person, spoon) => :handled(person, spoon, passing(night.route(spoon), person))
  }
}

// Nobody knows that they're dead, so no answer depends on it.
pub proof fn answers_hide_the_dead(night: Night, other: Person, question: Question) {
  claim answer(Night { ..night, hands: Hands { ..night.hands, dead: other } }, question)
    == answer(night, question)
}
