// What the player knows, and every night that it leaves possible. Nothing here sees the real night,
// apart from `at_lamplight`.
import ./night { Hands, Night, Person, Route, Spoon, Teacup, per_spoon }
import ./testimony { Testimony, answer, holding, passing, questions_for }

// What the host shows of a spoon: where it began and ended, how many hands it went through, and how
// many drops it lost.
pub data Remains { first: Person, last: Person, hands: Int, drops: Int }

// `heard` has the player's own memories, and then each answer that cost a question.
pub data Evidence { spoons: [Remains; 5], heard: List<Testimony> }

pub const memories = questions_for(:you).size

pub fn remains_of(hands: Hands, spoon: Spoon, route: Route) -> Remains {
  // `fits` calls this too, so it would agree with any mistake here.
  claim result.first == route.people().first() and result.last == route.people().last()
  claim result.hands == route.people().size
  claim result.drops == route.people().count(person => hands.melts(person, spoon))

  Remains {
    first: route.first,
    last: route.last,
    hands: route.size(),
    drops: hands.drops_lost(spoon, route),
  }
}

// Whether a night keeps the rules, would leave these spoons and would bring these answers.
pub spec fn fits(night: Night, spoons: [Remains; 5], heard: [Testimony]) -> Bool {
  night.is_legal()
    and (every spoon: Spoon {
      remains_of(night.hands, spoon, night.route(spoon)) == spoons[Int(spoon)]
    })
    and (every testimony in heard { answer(night, testimony.question()) == testimony })
}

// The same, except that the spoons may lose any number of drops.
pub spec fn fits_but_for_drops(night: Night, evidence: Evidence) -> Bool {
  night.is_legal()
    and (every spoon: Spoon {
      night.route(spoon).first == evidence.spoons[Int(spoon)].first
        and night.route(spoon).last == evidence.spoons[Int(spoon)].last
        and night.route(spoon).size() == evidence.spoons[Int(spoon)].hands
    })
    and (every testimony in evidence.heard { answer(night, testimony.question()) == testimony })
}

// The spoons, and the player's own memories.
pub fn at_lamplight(night: Night) -> Evidence {
  claim if night.is_legal() { fits(night, result.spoons, result.heard) }

  // The player starts with all that they did themselves, and with nobody else's word.
  claim result.heard.size == memories
  claim every testimony: Testimony {
    result.heard.has(testimony)
      == (testimony.question().witness() == :you
        and answer(night, testimony.question()) == testimony)
  }

  Evidence {
    spoons: per_spoon(spoon => remains_of(night.hands, spoon, night.route(spoon))),
    heard: questions_for(:you).map(question => answer(night, question)),
  }
}

pub fn Evidence.remains(self, spoon: Spoon) -> Remains { @spoons[Int(spoon)] }

fn agrees_on_route(testimony: Testimony, spoon: Spoon, route: Route) -> Bool {
  testimony is not :handled(person, about, part) or about != spoon or passing(route, person) == part
}

fn agrees_on_hands(testimony: Testimony, hands: Hands) -> Bool {
  testimony is not :held(person, held) or holding(hands, person) == held
}

// To speak of the teacup is also to say which spoon was taken next.
fn agrees_on_teacup(testimony: Testimony, spoon: Spoon, route: Route) -> Bool {
  testimony is not :held(person, :teacup(next)) or next != spoon or route.has(person)
}

fn Evidence.allows_route(self, spoon: Spoon, route: Route) -> Bool {
  remains = @remains(spoon)
  route.is_legal()
    and (route.first, route.last, route.size()) == (remains.first, remains.last, remains.hands)
    and @heard.all(testimony => agrees_on_route(testimony, spoon, route))
    and @heard.all(testimony => agrees_on_teacup(testimony, spoon, route))
}

fn routes_between(first: Person, last: Person) -> List<Route> {
  claim every route: Route {
    if route.first == first and route.last == last { result.has(route) }
  }

  Person.all.flat_map(second => {
    [Route { first, second, third: none, last }]
      + Person.all.map(third => Route { first, second, third, last })
  })
}

// The ways that a spoon could have gone, by what people have said. Warmth doesn't come into it.
pub fn Evidence.possible_routes(self, spoon: Spoon) -> List<Route> {
  claim every route: Route { result.has(route) == @allows_route(spoon, route) }
  claim every night: Night {
    if fits_but_for_drops(night, self) { result.has(night.route(spoon)) }
  }

  remains = @remains(spoon)
  routes_between(remains.first, remains.last).filter(route => @allows_route(spoon, route))
}

fn all_hands() -> List<Hands> {
  claim every hands: Hands { result.has(hands) }

  teacups = Person.all.flat_map(holder => Spoon.all.map(before => Teacup { holder, before }))
  Person.all.flat_map(dead => {
    Person.all.flat_map(gloved => teacups.map(teacup => Hands { dead, gloved, teacup }))
  })
}

fn Evidence.allows_hands(self, hands: Hands) -> Bool {
  hands.is_legal() and @heard.all(testimony => agrees_on_hands(testimony, hands))
}

fn Evidence.explains(self, hands: Hands, spoon: Spoon, route: Route) -> Bool {
  hands.allows(spoon, route) and hands.drops_lost(spoon, route) == @remains(spoon).drops
}

fn pairs<T: Copy + Equal>(routes: [Route], others: [T]) -> List<(Route, T)> {
  claim every pair: (Route, T) {
    result.has(pair) == (routes.has(pair.0) and others.has(pair.1))
  }

  routes.flat_map(route => others.map(other => (route, other)))
}

// Every way to choose one route for each spoon.
fn combine(hands: Hands, choices: [List<Route>; 5]) -> List<Night> {
  claim every night: Night {
    result.has(night)
      == (night.hands == hands and every at in 0..5 { choices[at].has(night.routes[at]) })
  }

  chosen = pairs(choices[0], pairs(choices[1], pairs(choices[2], pairs(choices[3], choices[4]))))
  prove every night: Night {
    chosen.has(
      (night.routes[0], (night.routes[1], (night.routes[2], (night.routes[3], night.routes[4]))))
    ) == every at in 0..5 { choices[at].has(night.routes[at]) }
  }

  chosen.map(((red, (yellow, (green, (blue, violet))))) => {
    Night { hands, routes: [red, yellow, green, blue, violet] }
  })
}

// A night fits just when its hands do, and each of its routes does.
proof fn fits_piece_by_piece(evidence: Evidence, night: Night) {
  claim fits(night, evidence.spoons, evidence.heard)
    == (evidence.allows_hands(night.hands) and every spoon: Spoon {
      evidence.allows_route(spoon, night.route(spoon))
        and evidence.explains(night.hands, spoon, night.route(spoon))
    })

  prove every testimony: Testimony {
    (answer(night, testimony.question()) == testimony)
      == (agrees_on_hands(testimony, night.hands)
        and every spoon: Spoon { agrees_on_route(testimony, spoon, night.route(spoon)) })
  }
}

// The nights that fit, of those that have these hands. `routes` has each spoon's possible routes.
fn Evidence.nights_with(self, hands: Hands, routes: [List<Route>; 5]) -> List<Night> {
  claim every night: Night {
    result.has(night)
      == (night.hands == hands and every spoon: Spoon {
        routes[Int(spoon)].has(night.route(spoon)) and @explains(hands, spoon, night.route(spoon))
      })
  }

  // Most hands can't explain some spoon at all, and this finds that without building any lists.
  for spoon in Spoon.all {
    if not routes[Int(spoon)].any(route => @explains(hands, spoon, route)) { return [] }
  }

  combine(hands, per_spoon(spoon => {
    routes[Int(spoon)].filter(route => @explains(hands, spoon, route))
  }))
}

pub fn Evidence.possible_nights(self) -> List<Night> {
  // No explanation is overlooked, and none is made up.
  claim every night: Night { result.has(night) == fits(night, @spoons, @heard) }

  routes = per_spoon(spoon => @possible_routes(spoon))
  prove every night: Night {
    fits(night, @spoons, @heard)
      == (@allows_hands(night.hands) and every spoon: Spoon {
        routes[Int(spoon)].has(night.route(spoon))
          and @explains(night.hands, spoon, night.route(spoon))
      })
  } by {
    fits_piece_by_piece(self, night)
  }

  allowed = all_hands().filter(hands => @allows_hands(hands))
  prove every hands: Hands { allowed.has(hands) == @allows_hands(hands) }
  nights = allowed.flat_map(hands => @nights_with(hands, routes))
  prove every night: Night {
    if allowed.has(night.hands) and @nights_with(night.hands, routes).has(night) {
      nights.has(night)
    }
  }

  nights
}

// Everyone who could be the dead one.
pub fn Evidence.suspects(self) -> List<Person> {
  claim every person: Person {
    result.has(person)
      == any night: Night { fits(night, @spoons, @heard) and night.hands.dead == person }
  }

  nights = @possible_nights()
  Person.all.filter(person => nights.any(night => night.hands.dead == person))
}
