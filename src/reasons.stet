// Why someone could or couldn't be dead. This sees only the evidence, as the player does.
import ./evidence { Evidence, memories }
import ./night { Night, Person, Route, Spoon }

// Who is supposed to be dead, and who to wear the gloves. They may be the same person.
data Theory { dead: Person, gloved: Person }

pub type Finding =
  | too_many_drops(Spoon)
  | too_few_drops(Spoon)
  | needs_teacup_twice(Spoon, Spoon)
  | nobody_had_teacup
  | fits_with_teacup(Spoon)
  | fits

pub fn Finding.is_fit(self) -> Bool { self is :fits | :fits_with_teacup(_) }

fn Theory.holds_in(self, night: Night) -> Bool {
  night.hands.dead == @dead and night.hands.gloved == @gloved
}

fn has_told_of_hands(person: Person, evidence: Evidence) -> Bool {
  evidence.heard.any(said => said.question() == :hands(person))
}

fn possible_wearers(evidence: Evidence) -> List<Person> {
  known = Person.all.first_where(person => evidence.heard.has(:held(person, :gloves)))
  if known is some(wearer) { return [wearer] }
  Person.all.filter(person => not has_told_of_hands(person, evidence))
}

type Palm = warm | cold

// How the dead hand may have been for this spoon.
fn Theory.possible_palms(self, spoon: Spoon, evidence: Evidence) -> List<Palm> {
  if evidence.heard.has(:held(@dead, :teacup(spoon))) { return [:warm] }

  may_have_had_teacup = @dead != @gloved
    and not has_told_of_hands(@dead, evidence)
    and not evidence.heard.any(said => said is :held(_, :teacup(_)))
  if may_have_had_teacup { [:warm, :cold] } else { [:cold] }
}

fn Theory.drops_lost(self, route: Route, palm: Palm) -> Int {
  route.people().count(person => person != @gloved and (person != @dead or palm == :warm))
}

// What one spoon's drops say of a theory, when the other spoons are left out of it.
type Tally = too_many | too_few | needs_teacup | no_objection

fn Theory.tally(self, spoon: Spoon, evidence: Evidence) -> Tally {
  routes = evidence.possible_routes(spoon)
  palms = @possible_palms(spoon, evidence)
  lost = evidence.remains(spoon).drops
  if palms.all(palm => routes.all(route => lost > @drops_lost(route, palm))) { return :too_many }
  if palms.all(palm => routes.all(route => lost < @drops_lost(route, palm))) { return :too_few }

  right = palms.filter(palm => routes.any(route => lost == @drops_lost(route, palm)))
  if right.has(:warm) and not right.has(:cold) { :needs_teacup } else { :no_objection }
}

fn Theory.finding(self, evidence: Evidence) -> Finding {
  var needy = List<Spoon>()
  for spoon in Spoon.all {
    match @tally(spoon, evidence) {
      :too_many => return :too_many_drops(spoon)
      :too_few => return :too_few_drops(spoon)
      :needs_teacup => needy.push(spoon)
      :no_objection => {}
    }
  }

  if needy is [first, second, ..] { return :needs_teacup_twice(first, second) }
  if not evidence.possible_nights().any(night => @holds_in(night)) { return :nobody_had_teacup }
  if needy is [spoon] { :fits_with_teacup(spoon) } else { :fits }
}

// What follows if this person is dead, for each possible wearer of the gloves.
pub fn suppose(dead: Person, evidence: Evidence) -> List<(Person, Finding)> {
  possible_wearers(evidence).map(gloved => (gloved, Theory { dead, gloved }.finding(evidence)))
}

// How many answers it took to clear this person, or none if they could still be dead.
pub fn answers_to_clear(person: Person, evidence: Evidence) -> Size? {
  for answers in 0..=evidence.heard.size - memories {
    so_far = Evidence { ..evidence, heard: copy evidence.heard[..memories + answers] }
    if not so_far.suspects().has(person) { return answers }
  }

  none
}
