// Nights for the tests to share.
import random { Rng }
import ./night { Hands, Night, Person, Route, Spoon, Teacup, per_spoon }

pub fn short(first: Person, second: Person, last: Person) -> Route {
  Route { first, second, third: none, last }
}

pub fn long(first: Person, second: Person, third: Person, last: Person) -> Route {
  Route { first, second, third, last }
}

// This one is worked out by hand. Fenn is dead, and cradled the teacup before the green spoon.
// Lovell wears the gloves.
pub fn sample_night() -> Night {
  Night {
    hands: Hands { dead: :fenn, gloved: :lovell, teacup: Teacup { holder: :fenn, before: :green } },
    routes: [
      short(:ashby, :fenn, :you),
      short(:crewe, :you, :orme),
      short(:orme, :fenn, :ashby),
      long(:crewe, :lovell, :fenn, :orme),
      long(:lovell, :ashby, :you, :crewe),
    ],
  }
}

// Any night that keeps the rules, even one that would never be dealt.
pub fn random_night(edit rng: Rng) -> Night {
  loop {
    routes = per_spoon(_ => {
      people = rng.sample(Person.all, 4)
      third: Person? = if rng.chance(0.5) { people[2] } else { none }
      Route { first: people[0], second: people[1], third, last: people[3] }
    })

    teacup = Teacup { holder: Person.all[rng.below(6)], before: Spoon.all[rng.below(5)] }
    hands = Hands { dead: Person.all[rng.below(6)], gloved: Person.all[rng.below(6)], teacup }
    night = Night { hands, routes }
    if night.is_legal() { return night }
  }
}
