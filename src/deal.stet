// Makes up nights at random, until one is a fair and interesting mystery.
import random { Rng }
import ./evidence { at_lamplight }
import ./night { Hands, Night, Person, Route, Spoon, Teacup, per_spoon }
import ./strategy { is_winnable, questions_needed }
import ./testimony { answer, questions_for }

// How many questions a perfect player may need.
pub const par = 3

const fewest_suspects = 5

// Beyond this, a night is too tangled to work out by hand, and slow to search.
const most_explanations = 400

table hands_on(spoon: Spoon) -> Size {
  :red or :yellow => 3
  else            => 4
}

fn draw_route(edit rng: Rng, spoon: Spoon) -> Route {
  people = rng.sample(Person.all, hands_on(spoon))
  third: Person? = if people.size == 4 { people[2] } else { none }
  Route { first: people[0], second: people[1], third, last: people[people.size - 1] }
}

fn draw_person(edit rng: Rng) -> Person { Person.all[rng.below(Person.all.size)] }

// The night may not be legal.
fn draw_night(edit rng: Rng, dead: Person) -> Night {
  teacup = Teacup { holder: draw_person(edit rng), before: Spoon.all[rng.below(Spoon.all.size)] }
  hands = Hands { dead, gloved: draw_person(edit rng), teacup }
  Night { hands, routes: per_spoon(spoon => draw_route(edit rng, spoon)) }
}

// Everyone takes part, nearly everyone is suspected, and no single answer gives the game away.
fn is_interesting(night: Night) -> Bool {
  if Person.all.any(person => night.routes.count(route => route.has(person)) < 2) { return false }

  nights = at_lamplight(night).possible_nights()
  if nights.size > most_explanations { return false }

  // No question can separate nights that differ only in who's dead. The search would reject these
  // too, but far more slowly.
  tellings = Set.of(nights.map(each => (each.hands.gloved, each.hands.teacup, each.routes)))
  if tellings.size < nights.size { return false }

  rivals = nights.filter(other => other.hands.dead != night.hands.dead)
  if 1 + Set.of(rivals.map(rival => rival.hands.dead)).size < fewest_suspects { return false }

  Person.all.flat_map(person => questions_for(person)).all(question => {
    rivals.any(rival => answer(rival, question) == answer(night, question))
  })
}

pub fn deal(edit rng: Rng) -> Night {
  claim result.is_legal()
  claim is_winnable(at_lamplight(result).spoons, at_lamplight(result).heard, par)

  // This is chosen first, so that everyone is as likely to be dead, however hard it is to hide
  // them.
  dead = draw_person(edit rng)
  loop {
    night = draw_night(edit rng, dead)
    if night.is_legal()
        and is_interesting(night)
        and questions_needed(at_lamplight(night), par) == par {
      return night
    }
  }
}
