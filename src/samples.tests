// A night that's worked out by hand, for the tests to share.
import ./night { Hands, Night, Person, Route, Teacup }

pub fn short(first: Person, second: Person, last: Person) -> Route {
  Route { first, second, third: none, last }
}

pub fn long(first: Person, second: Person, third: Person, last: Person) -> Route {
  Route { first, second, third, last }
}

// Fenn is dead, and cradled the teacup before the green spoon. Lovell wears the gloves.
pub fn sample_night() -> Night {
  Night {
    hands: Hands { dead: :fenn, gloved: :lovell, teacup: Teacup { holder: :fenn, before: :green } },
    routes: [
      short(:ashby, :fenn, :you),
      short(:crewe, :you, :orme),
      short(:orme, :fenn, :ashby),
      long(:crewe, :lovell, :fenn, :orme),
      long(:lovell, :ashby, :you, :crewe),
    ],
  }
}
