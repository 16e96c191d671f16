// What happened while the lamps were out, and the rules of warmth.

pub type Person = you | ashby | crewe | fenn | lovell | orme

// Each spoon is known by its ribbon.
pub type Spoon = red | yellow | green | blue | violet

// The three or four hands that a spoon went through.
pub data Route { first: Person, second: Person, third: Person?, last: Person }

// The one teacup: who cradled it, and which spoon they took next.
pub data Teacup { holder: Person, before: Spoon }

// All that decides whether a palm is warm.
pub data Hands { dead: Person, gloved: Person, teacup: Teacup }

pub data Night { hands: Hands, routes: [Route; 5] }

pub inline fn per_spoon<T>(make: fn(Spoon) -> T) -> [T; 5] {
  [make(:red), make(:yellow), make(:green), make(:blue), make(:violet)]
}

pub fn Route.size(self) -> Int {
  if @third is none { 3 } else { 4 }
}

pub fn Route.people(self) -> List<Person> {
  if @third is some(third) { [@first, @second, third, @last] } else { [@first, @second, @last] }
}

pub fn Route.has(self, person: Person) -> Bool {
  claim result == @people().has(person)

  @first == person or @second == person or @third == person or @last == person
}

// No spoon comes to the same hand twice.
pub fn Route.is_legal(self) -> Bool {
  claim result == every person: Person { @people().count(each => each == person) <= 1 }

  if @third is some(third) and (third == @first or third == @second or third == @last) {
    return false
  }

  @first != @second and @first != @last and @second != @last
}

// Whoever has the gloves doesn't have the teacup.
pub fn Hands.is_legal(self) -> Bool { @teacup.holder != @gloved }

// The spoon that follows the teacup has to reach the person who cradled it.
pub fn Hands.allows(self, spoon: Spoon, route: Route) -> Bool {
  @teacup.before != spoon or route.has(@teacup.holder)
}

pub fn Hands.melts(self, person: Person, spoon: Spoon) -> Bool {
  // Gloves melt nothing, and a bare living palm always melts a drop.
  claim if person == @gloved { not result }
  claim if person != @gloved and person != @dead { result }

  // A bare dead palm is warm for just the pass that follows its teacup.
  claim if person != @gloved and person == @dead {
    result == (@teacup.holder == person and @teacup.before == spoon)
  }

  person != @gloved and (person != @dead or @teacup == Teacup { holder: person, before: spoon })
}

pub fn Hands.drops_lost(self, spoon: Spoon, route: Route) -> Int {
  claim result == route.people().count(person => @melts(person, spoon))

  // Every spoon loses something, and at most two hands leave it alone.
  claim if route.is_legal() { route.size() - 2 <= result <= route.size() }

  var drops = 0
  for person in [route.first, route.second, route.last] {
    if @melts(person, spoon) { drops += 1 }
  }

  if route.third is some(third) and @melts(third, spoon) { drops += 1 }
  drops
}

pub fn Night.route(self, spoon: Spoon) -> Route { @routes[Int(spoon)] }

// Whether the night keeps to the rules that the host explains.
pub fn Night.is_legal(self) -> Bool {
  @hands.is_legal()
    and Spoon.all.all(spoon => @route(spoon).is_legal() and @hands.allows(spoon, @route(spoon)))
}
