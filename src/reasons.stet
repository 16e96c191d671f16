// Why someone could or couldn't be dead. This sees only the evidence, as the player does.
import ./evidence { Evidence, Remains, fits, fits_but_for_drops, memories }
import ./night { Night, Person, Route, Spoon }
import ./testimony { Testimony }

// Who is supposed to be dead, and who to wear the gloves. They may be the same person.
data Theory { dead: Person, gloved: Person }

pub type Finding =
  | too_many_drops(Spoon)
  | too_few_drops(Spoon)
  | needs_teacup_twice(Spoon, Spoon)
  | nobody_had_teacup
  | fits_with_teacup(Spoon)
  | fits

pub fn Finding.is_fit(self) -> Bool { self is :fits | :fits_with_teacup(_) }

fn Theory.holds_in(self, night: Night) -> Bool {
  night.hands.dead == @dead and night.hands.gloved == @gloved
}

spec fn drops_lost_in(night: Night, spoon: Spoon) -> Int {
  night.hands.drops_lost(spoon, night.route(spoon))
}

// Whether the night has the theory's dead and wearer, and agrees with everything but the drops.
spec fn is_candidate(night: Night, theory: Theory, evidence: Evidence) -> Bool {
  night.hands.dead == theory.dead
    and night.hands.gloved == theory.gloved
    and fits_but_for_drops(night, evidence)
}

spec fn is_possible(theory: Theory, evidence: Evidence) -> Bool {
  any night: Night {
    fits(night, evidence.spoons, evidence.heard)
      and night.hands.dead == theory.dead
      and night.hands.gloved == theory.gloved
  }
}

spec fn lost_too_many(spoon: Spoon, theory: Theory, evidence: Evidence) -> Bool {
  every night: Night {
    if is_candidate(night, theory, evidence) {
      evidence.spoons[Int(spoon)].drops > drops_lost_in(night, spoon)
    }
  }
}

spec fn lost_too_few(spoon: Spoon, theory: Theory, evidence: Evidence) -> Bool {
  every night: Night {
    if is_candidate(night, theory, evidence) {
      evidence.spoons[Int(spoon)].drops < drops_lost_in(night, spoon)
    }
  }
}

// The spoon's drops only come out right if the dead had the teacup just before it.
spec fn needs_teacup(spoon: Spoon, theory: Theory, evidence: Evidence) -> Bool {
  every night: Night {
    if is_candidate(night, theory, evidence)
        and evidence.spoons[Int(spoon)].drops == drops_lost_in(night, spoon) {
      night.hands.teacup.holder == theory.dead and night.hands.teacup.before == spoon
    }
  }
}

// What the words of a finding mean, said without the code that finds it.
spec fn is_sound(finding: Finding, theory: Theory, evidence: Evidence) -> Bool {
  (finding is :fits | :fits_with_teacup(_)) == is_possible(theory, evidence) and match finding {
    :too_many_drops(spoon) => lost_too_many(spoon, theory, evidence)
    :too_few_drops(spoon) => lost_too_few(spoon, theory, evidence)
    :needs_teacup_twice(first, second) => first != second
      and needs_teacup(first, theory, evidence)
      and needs_teacup(second, theory, evidence)
    :fits_with_teacup(spoon) => needs_teacup(spoon, theory, evidence)
    :nobody_had_teacup | :fits => true
  }
}

fn has_told_of_hands(person: Person, evidence: Evidence) -> Bool {
  evidence.heard.any(said => said.question() == :hands(person))
}

fn possible_wearers(evidence: Evidence) -> List<Person> {
  claim every night: Night {
    if fits(night, evidence.spoons, evidence.heard) { result.has(night.hands.gloved) }
  }

  known = Person.all.first_where(person => evidence.heard.has(:held(person, :gloves)))
  if known is some(wearer) { return [wearer] }
  Person.all.filter(person => not has_told_of_hands(person, evidence))
}

type Palm = warm | cold

spec fn palm_in(night: Night, spoon: Spoon) -> Palm {
  teacup = night.hands.teacup
  if teacup.holder == night.hands.dead and teacup.before == spoon { :warm } else { :cold }
}

// How the dead hand may have been for this spoon.
fn Theory.possible_palms(self, spoon: Spoon, evidence: Evidence) -> List<Palm> {
  claim every night: Night {
    if is_candidate(night, self, evidence) { result.has(palm_in(night, spoon)) }
  }

  if evidence.heard.has(:held(@dead, :teacup(spoon))) { return [:warm] }

  may_have_had_teacup = @dead != @gloved
    and not has_told_of_hands(@dead, evidence)
    and not evidence.heard.any(said => said is :held(_, :teacup(_)))
  if may_have_had_teacup { [:warm, :cold] } else { [:cold] }
}

fn Theory.drops_lost(self, route: Route, palm: Palm) -> Int {
  route.people().count(person => person != @gloved and (person != @dead or palm == :warm))
}

// What one spoon's drops say of a theory, when the other spoons are left out of it.
type Tally = too_many | too_few | needs_teacup | no_objection

fn Theory.tally(self, spoon: Spoon, evidence: Evidence) -> Tally {
  claim if result is :too_many { lost_too_many(spoon, self, evidence) }
  claim if result is :too_few { lost_too_few(spoon, self, evidence) }
  claim if result is :needs_teacup { needs_teacup(spoon, self, evidence) }

  routes = evidence.possible_routes(spoon)
  palms = @possible_palms(spoon, evidence)
  prove every night: Night {
    if is_candidate(night, self, evidence) {
      drops_lost_in(night, spoon) == @drops_lost(night.route(spoon), palm_in(night, spoon))
    }
  }

  lost = evidence.remains(spoon).drops
  if palms.all(palm => routes.all(route => lost > @drops_lost(route, palm))) { return :too_many }
  if palms.all(palm => routes.all(route => lost < @drops_lost(route, palm))) { return :too_few }

  right = palms.filter(palm => routes.any(route => lost == @drops_lost(route, palm)))
  if right.has(:warm) and not right.has(:cold) { :needs_teacup } else { :no_objection }
}

fn Theory.finding(self, evidence: Evidence) -> Finding {
  claim is_sound(result, self, evidence)

  var needy = List<Spoon>()
  for spoon in Spoon.all {
    match @tally(spoon, evidence) {
      :too_many => return :too_many_drops(spoon)
      :too_few => return :too_few_drops(spoon)
      :needs_teacup => needy.push(spoon)
      :no_objection => {}
    }
  }

  if needy is [first, second, ..] { return :needs_teacup_twice(first, second) }
  if not evidence.possible_nights().any(night => @holds_in(night)) { return :nobody_had_teacup }
  if needy is [spoon] { :fits_with_teacup(spoon) } else { :fits }
}

// What follows if this person is dead, for each possible wearer of the gloves.
pub fn suppose(dead: Person, evidence: Evidence) -> List<(Person, Finding)> {
  claim every line in result { is_sound(line.1, Theory { dead, gloved: line.0 }, evidence) }

  // No wearer is overlooked, so nobody is cleared who could be dead.
  claim result.any(line => line.1.is_fit()) == any night: Night {
    fits(night, evidence.spoons, evidence.heard) and night.hands.dead == dead
  }

  possible_wearers(evidence).map(gloved => (gloved, Theory { dead, gloved }.finding(evidence)))
}

spec fn is_cleared(person: Person, spoons: [Remains; 5], heard: [Testimony]) -> Bool {
  every night: Night {
    if fits(night, spoons, heard) { night.hands.dead != person }
  }
}

// How many answers it took to clear this person, or none if they could still be dead.
pub fn answers_to_clear(person: Person, evidence: Evidence) -> Size? {
  require evidence.heard.size >= memories
  claim (result is not none) == is_cleared(person, evidence.spoons, evidence.heard)

  // They were cleared after that answer and each later one, and not before.
  claim if result is some(needed) { memories + needed <= evidence.heard.size }
  claim every answers in 0..=evidence.heard.size - memories {
    is_cleared(person, evidence.spoons, evidence.heard[..memories + answers])
      == (result is some(needed) and needed <= answers)
  }

  for answers in 0..=evidence.heard.size - memories {
    so_far = Evidence { ..evidence, heard: copy evidence.heard[..memories + answers] }
    if not so_far.suspects().has(person) { return answers }
  }

  none
}
