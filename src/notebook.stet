// Sets out the evidence. It fills in what has been said of the routes, but draws no conclusion from
// the warmth, which is the player's job.
import ./cast { surname }
import ./evidence { Evidence }
import ./night { Hands, Night, Person, Route, Spoon, per_spoon }
import ./pictures { Ink, rack, spoon_width }

fn row(spoon: Str, hands: Str, drops: Str, cold: Str, route: Str) -> Text {
  "  {spoon.pad_end(8)}{hands.pad_end(7)}{drops.pad_end(7)}{cold.pad_end(6)}{route}"
}

fn heading() -> Text { row("Spoon", "Hands", "Drops", "Cold", "Route") }

fn spoon_row(spoon: Spoon, hands: Int, drops: Int, route: Str) -> Text {
  row(spoon.name, "  {hands}", "  {drops}", " {hands - drops}", route)
}

// As in "Crewe > ? > ? > Orme  (Ashby/Fenn/Lovell)".
fn known_route(routes: [Route]) -> Text {
  var places = List<Text>(), unplaced = Set<Person>()
  for at in 0..routes[0].size() {
    people = Set.of(routes.map(route => route.people()[at]))
    if people.size == 1 {
      places.push(surname(routes[0].people()[at]))
    } else {
      places.push("?")
      unplaced.add_all(people)
    }
  }

  if unplaced.is_empty() { return places.join(" > ") }
  names = Person.all.filter(person => unplaced.has(person)).map(person => "{surname(person)}")
  "{places.join(" > ")}  ({names.join("/")})"
}

fn teacup_words(holder: Person, before: Spoon) -> Text {
  "{surname(holder)}, just before {before.name}"
}

fn holdings(evidence: Evidence) -> List<Text> {
  var gloves = "?", teacup = "?", neither = List<Text>()
  for testimony in evidence.heard {
    :held(person, held) = testimony else continue
    match held {
      :gloves => gloves = surname(person)
      :teacup(spoon) => teacup = teacup_words(person, spoon)
      :nothing => neither.push(surname(person))
    }
  }

  lines: List<Text> = ["  Gloves: {gloves}", "  Teacup: {teacup}"]
  if neither.is_empty() { lines } else { lines + ["  Neither: {neither.join(", ")}"] }
}

pub fn notes(evidence: Evidence) -> List<Text> {
  rows = Spoon.all.map(spoon => {
    remains = evidence.remains(spoon)
    spoon_row(spoon, remains.hands, remains.drops, known_route(evidence.possible_routes(spoon)))
  })

  [heading()] + rows + holdings(evidence)
}

pub fn labeled_rack(evidence: Evidence, ink: Ink) -> List<Text> {
  labels = Spoon.all.map(spoon => "  {spoon.name}".pad_end(spoon_width + 1)).join("")
  rack(per_spoon(spoon => evidence.remains(spoon).drops), ink) + ["{labels.trim_end()}"]
}

fn marked(hands: Hands, person: Person, spoon: Spoon) -> Text {
  name = surname(person)
  if person == hands.gloved { return "({name})" }
  if person != hands.dead { return name }
  if hands.melts(person, spoon) { "~{name}~" } else { "*{name}*" }
}

// What really happened, for when the game is over.
pub fn truth(night: Night) -> List<Text> {
  hands = night.hands
  rows = Spoon.all.map(spoon => {
    route = night.route(spoon)
    names = route.people().map(person => marked(hands, person, spoon))
    spoon_row(spoon, route.size(), hands.drops_lost(spoon, route), names.join(" > "))
  })

  key = if hands.dead == hands.gloved {
    "  (gloved, and dead as well)"
  } else if hands.dead == hands.teacup.holder {
    "  (gloved)   *dead*   ~dead, but warm from the teacup~"
  } else {
    "  (gloved)   *dead*"
  }

  [heading()] + rows + [key, "  Teacup: {teacup_words(hands.teacup.holder, hands.teacup.before)}"]
}
