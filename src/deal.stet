// Makes up nights at random, until one is a fair and interesting mystery.
import random { Rng }
import ./evidence { Evidence, at_lamplight, fits }
import ./night { Hands, Night, Person, Route, Spoon, Teacup, per_spoon }
import ./strategy { is_proved, is_winnable, questions_needed }
import ./testimony { Question, all_questions, answer }

// How many questions a perfect player may need.
pub const par = 3

const fewest_suspects = 5

// Beyond this, a night is too tangled to work out by hand, and slow to search.
const most_explanations = 400

table hands_on(spoon: Spoon) -> Size {
  :red or :yellow => 3
  else            => 4
}

fn draw_route(edit rng: Rng, spoon: Spoon) -> Route {
  claim result.size() == hands_on(spoon)

  people = rng.sample(Person.all, hands_on(spoon))
  third: Person? = if people.size == 4 { people[2] } else { none }
  Route { first: people[0], second: people[1], third, last: people[people.size - 1] }
}

fn draw_person(edit rng: Rng) -> Person { Person.all[rng.below(Person.all.size)] }

// The night may not be legal.
fn draw_night(edit rng: Rng, dead: Person) -> Night {
  teacup = Teacup { holder: draw_person(edit rng), before: Spoon.all[rng.below(Spoon.all.size)] }
  hands = Hands { dead, gloved: draw_person(edit rng), teacup }
  Night { hands, routes: per_spoon(spoon => draw_route(edit rng, spoon)) }
}

spec fn spoons_handled(person: Person, night: Night) -> Int {
  night.routes.count(route => route.has(person))
}

spec fn is_suspected(person: Person, evidence: Evidence) -> Bool {
  any other: Night {
    fits(other, evidence.spoons, evidence.heard) and other.hands.dead == person
  }
}

// Whether the night's answer to the question would prove who is dead.
spec fn settles(question: Question, night: Night, evidence: Evidence) -> Bool {
  is_proved(night.hands.dead, evidence.spoons, evidence.heard + [answer(night, question)])
}

// Everyone takes part, nearly everyone is suspected, and no single answer gives the game away.
fn is_interesting(night: Night, evidence: Evidence) -> Bool {
  claim if result {
    every person: Person { spoons_handled(person, night) >= 2 }
  }

  claim if result {
    Person.all.count(person => is_suspected(person, evidence)) >= fewest_suspects
  }

  claim if result {
    every question: Question { not settles(question, night, evidence) }
  }

  if Person.all.any(person => night.routes.count(route => route.has(person)) < 2) { return false }

  nights = evidence.possible_nights()
  if nights.size > most_explanations { return false }

  // No question can separate nights that differ only in who's dead. The search would reject these
  // too, but far more slowly.
  tellings = Set.of(nights.map(each => (each.hands.gloved, each.hands.teacup, each.routes)))
  if tellings.size < nights.size { return false }

  prove every person: Person {
    is_suspected(person, evidence) == nights.any(other => other.hands.dead == person)
  }

  suspects = Person.all.count(person => nights.any(other => other.hands.dead == person))
  if suspects < fewest_suspects { return false }

  rivals = nights.filter(other => other.hands.dead != night.hands.dead)
  all_questions().all(question => {
    rivals.any(rival => answer(rival, question) == answer(night, question))
  })
}

// Who the generator's very next draw would choose.
fn next_person(rng: Rng) -> Person {
  var ahead = copy rng
  draw_person(edit ahead)
}

pub fn deal(edit rng: Rng) -> Night {
  claim result.is_legal()
  claim is_winnable(at_lamplight(result).spoons, at_lamplight(result).heard, par)

  // These are README.md's "A real mystery". Its numbers are written out on purpose, so that a
  // change to `fewest_suspects` or `hands_on` can't quietly change the promise too.
  claim every person: Person { spoons_handled(person, result) >= 2 }
  claim Person.all.count(person => is_suspected(person, at_lamplight(result))) >= 5
  claim every question: Question { not settles(question, result, at_lamplight(result)) }
  claim every spoon: Spoon {
    result.route(spoon).size() == if spoon is :red | :yellow { 3 } else { 4 }
  }

  claim result.hands.dead == next_person(old rng)

  // This is chosen first, so that everyone is as likely to be dead, however hard it is to hide
  // them.
  dead = draw_person(edit rng)
  loop {
    night = draw_night(edit rng, dead)
    if night.is_legal()
        and is_interesting(night, at_lamplight(night))
        and questions_needed(at_lamplight(night), par) == par {
      return night
    }
  }
}
