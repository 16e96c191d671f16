import random
import ./evidence { at_lamplight }
import ./samples { random_night, sample_night }
import ./testimony { Question, Testimony, all_questions, answer }

test "the notes begin with what the player remembers" {
  expect notes(at_lamplight(sample_night())) == [
    "  Spoon   Hands  Drops  Cold  Route",
    "  red       3      2     1    Ashby > Fenn > you",
    "  yellow    3      3     0    Crewe > you > Orme",
    "  green     3      3     0    Orme > ? > Ashby  (Crewe/Fenn/Lovell)",
    "  blue      4      2     2    Crewe > ? > ? > Orme  (Ashby/Fenn/Lovell)",
    "  violet    4      3     1    Lovell > Ashby > you > Crewe",
    "  Gloves: ?",
    "  Teacup: ?",
    "  Neither: you",
  ]
}

test "answers fill in the notes" {
  var evidence = at_lamplight(sample_night())
  for question in [
    Question.spoon(:crewe, :green),
    :spoon(:orme, :blue),
    :hands(:fenn),
    :hands(:lovell),
  ] {
    evidence.heard.push(answer(sample_night(), question))
  }

  expect notes(evidence)[3..] == [
    "  green     3      3     0    Orme > Fenn > Ashby",
    "  blue      4      2     2    Crewe > ? > Fenn > Orme  (Ashby/Lovell)",
    "  violet    4      3     1    Lovell > Ashby > you > Crewe",
    "  Gloves: Lovell",
    "  Teacup: Fenn, just before green",
    "  Neither: you",
  ]
}

test "the truth marks each cold hand, and the borrowed warmth" {
  expect truth(sample_night())[1..] == [
    "  red       3      2     1    Ashby > *Fenn* > you",
    "  yellow    3      3     0    Crewe > you > Orme",
    "  green     3      3     0    Orme > ~Fenn~ > Ashby",
    "  blue      4      2     2    Crewe > (Lovell) > *Fenn* > Orme",
    "  violet    4      3     1    (Lovell) > Ashby > you > Crewe",
    "  (gloved)   *dead*   ~dead, but warm from the teacup~",
    "  Teacup: Fenn, just before green",
  ]
}

// Every way to take one person from each place, with nobody twice.
fn ways_through(places: [List<Person>]) -> List<List<Person>> {
  var ways: List<List<Person>> = [[]]
  for place in places {
    ways = ways.flat_map(way => place.filter(next => not way.has(next)).map(next => way + [next]))
  }

  ways
}

// Whether the words could be true if the spoon went this way. It shares nothing with the solver.
fn could_say(said: Testimony, spoon: Spoon, way: [Person]) -> Bool {
  match said {
    :held(person, held) => held != :teacup(spoon) or way.has(person)
    :handled(_, about, _) if about != spoon => true
    :handled(person, _, :never_had_it) => not way.has(person)
    :handled(person, _, :started(to)) => way[..2] == [person, to]
    :handled(person, _, :ended(from)) => way.last_items(2) == [from, person]
    :handled(person, _, :passed(from, to)) =>
      way[..3] == [from, person, to] or way.last_items(3) == [from, person, to]
  }
}

fn person_named(name: Str) -> Person {
  Person.from_name(name.trim().lower_ascii()) else panic("nobody is called {name}")
}

// Who may stand in each place, as a player reads "Crewe > ? > Fenn > Orme  (Ashby/Lovell)".
fn read_places(route: Str) -> List<List<Person>> {
  (names, unplaced) = route.trim_suffix(")").cut('(')
  names.split('>').map(name => {
    if name.trim() != "?" { return [person_named(name)] }
    (unplaced else panic("a ? has no names")).split('/').map(each => person_named(each))
  })
}

fn check_row(line: Str, spoon: Spoon, night: Night, heard: [Testimony]) {
  real = night.route(spoon).people()
  (hands, drops) = (real.size, real.count(person => night.hands.melts(person, spoon)))
  expect line.words().list()[..4].join(" ") == "{spoon.name} {hands} {drops} {hands - drops}"

  unheard = List.filled_by(
    hands,
    at => Person.all.filter(person => 0 < at < hands - 1 or person == real[at]),
  )
  possible = ways_through(unheard).filter(way => heard.all(said => could_say(said, spoon, way)))

  // A place names everyone who could have stood there, and nobody else.
  places = read_places(line[heading().size - "Route".size..])
  expect places.size == hands
  for at, place in places {
    expect place == Person.all.filter(person => possible.any(way => way[at] == person))
  }

  // Nothing is lost. Who took the spoon after the teacup is on the teacup's own line.
  of_hands = heard.filter(said => said is :held(_, _))
  expect ways_through(places).filter(way => of_hands.all(said => could_say(said, spoon, way)))
    == possible
}

fn expected_holdings(hands: Hands, asked: [Person]) -> List<Text> {
  (gloved, teacup) = (hands.gloved, hands.teacup)
  tea = "{surname(teacup.holder)}, just before {teacup.before.name}"
  neither = asked.filter(person => person != gloved and person != teacup.holder)
  var lines: List<Text> = [
    "  Gloves: {if asked.has(gloved) { surname(gloved) } else { "?" }}",
    "  Teacup: {if asked.has(teacup.holder) { tea[..] } else { "?" }}",
  ]

  if neither.size > 0 {
    lines.push("  Neither: {neither.map(each => "{surname(each)}").join(", ")}")
  }

  lines
}

test "after each answer, the notes show all that was said, and nothing else" (seed: u32) {
  var rng = random.new(seed)
  night = random_night(edit rng)
  var questions = all_questions().filter(question => question.witness() != :you)
  rng.shuffle(edit questions)

  var evidence = at_lamplight(night), asked_of_hands: List<Person> = [:you]
  for question in questions {
    lines = notes(evidence)
    for at, spoon in Spoon.all { check_row(lines[1 + at], spoon, night, evidence.heard) }
    expect lines[6..] == expected_holdings(night.hands, asked_of_hands)

    evidence.heard.push(answer(night, question))
    if question is :hands(person) { asked_of_hands.push(person) }
  }
}

test "each spoon's picture shows its own loss, above its own label" {
  ink = each(Ink.all)
  lines = labeled_rack(at_lamplight(sample_night()), ink)
  expect lines[..lines.size - 1] == rack([2, 3, 3, 2, 3], ink)
  expect lines[lines.size - 1].words().list().join(" ") == "red yellow green blue violet"
}
