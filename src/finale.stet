// The last spoon.
import ./cast { full_name, listed }
import ./deal { par }
import ./evidence { Evidence, at_lamplight, fits }
import ./game { Ending }
import ./last_words { farewells, farewells_each, retort }
import ./night { Hands, Night, Person }
import ./notebook
import ./pictures { Ink, cold_palm }
import ./prose { paragraphs }
import ./strategy { advise, is_proved, is_winnable }
import ./testimony { Question, answer }
import ./why

fn holds_out_palm(person: Person, hands: Hands) -> Text {
  name = full_name(person)
  gesture = match (person == :you, person == hands.gloved) {
    (true, true) => "You draw off the gloves, a finger at a time, and hold out your palm."
    (true, false) => "You bring your hand up from under the cloth, and hold out your palm."
    (false, true) => "{name} draws off the gloves, a finger at a time, and holds out a palm."
    (false, false) => "{name} brings a hand up from under the cloth, and holds out a palm."
  }

  if person == hands.teacup.holder { "{gesture} The tea has long since worn off." } else { gesture }
}

fn named_rightly(hands: Hands, ink: Ink) -> List<Text> {
  paragraphs("{holds_out_palm(hands.dead, hands)} Madame Lecoq lays the last spoon in it.")
    + [""]
    + cold_palm(ink)
    + paragraphs("A minute goes by on the clock. The spoon lies there, perfectly whole.")
}

fn named_wrongly(named: Person, hands: Hands) -> List<Text> {
  paragraphs("""
    {holds_out_palm(named, hands)} Madame Lecoq lays the last spoon in it. The bowl sags, and a
    bright drop runs away along the life line.

    {retort(named)}

    Madame Lecoq lifts what is left with her tongs, carries it slowly round the table, and stops.
    {holds_out_palm(hands.dead, hands)} There the spoon melts no further, and the drop that was
    about to fall hardens where it hangs.
    """)
}

fn living_suspects(ending: Ending) -> List<Person> {
  ending.suspects.filter(person => person != ending.night.hands.dead)
}

fn judgment(ending: Ending) -> Text {
  dead = ending.night.hands.dead
  others = living_suspects(ending).map(person => "{full_name(person)}")
  match ending.verdict {
    :proved => "PROVED. It was {full_name(dead)}, and nobody else fitted the evidence."
    :guessed => "A LUCKY GUESS. It was {full_name(dead)}, but for all you had heard, it could have been {listed(others, "or")}."
    :wrong => if ending.suspects.has(ending.named) {
      "WRONG. It was {full_name(dead)}. The evidence still allowed your guess, but it hadn't proved it."
    } else {
      "WRONG. It was {full_name(dead)}. The evidence had already cleared {full_name(ending.named)}."
    }
  }
}

// The questions that the host's hints would have led to, from the opening evidence.
fn proving_questions(night: Night, opening: Evidence) -> List<Question> {
  claim result.size <= par
  claim if fits(night, opening.spoons, opening.heard)
      and is_winnable(opening.spoons, opening.heard, par) {
    is_proved(
      night.hands.dead,
      opening.spoons,
      opening.heard + result.map(question => answer(night, question)),
    )
  }

  var evidence = copy opening, asked = List<Question>()
  while advise(evidence, par - asked.size) is :ask(question) {
    invariant evidence.heard == opening.heard + asked.map(each => answer(night, each))
    invariant if fits(night, opening.spoons, opening.heard)
        and is_winnable(opening.spoons, opening.heard, par) {
      fits(night, evidence.spoons, evidence.heard)
        and is_winnable(evidence.spoons, evidence.heard, par - asked.size)
    }

    evidence.heard.push(answer(night, question))
    asked.push(question)
  }

  asked
}

fn way_to_prove(night: Night) -> Text {
  asked = proving_questions(night, at_lamplight(night)).map(question => cast.about(question))
  "You could have proved it by asking {asked.join(", then ")}."
}

fn afterword(ending: Ending, was_helped: Bool) -> List<Text> {
  if ending.verdict == :proved {
    return if was_helped { [] } else { paragraphs("You needed no help from Madame Lecoq.") }
  }

  supposed = if ending.verdict == :wrong { ending.named } else { living_suspects(ending)[0] }
  why.explain(supposed, ending.evidence) + paragraphs(way_to_prove(ending.night))
}

// The seed chooses among the last words.
pub fn tell(ending: Ending, was_helped: Bool, seed: Int, ink: Ink) -> List<Text> {
  hands = ending.night.hands
  test_of_palm = match ending.verdict {
    :proved | :guessed => named_rightly(hands, ink)
    :wrong => named_wrongly(ending.named, hands)
  }

  test_of_palm
    + paragraphs(farewells(hands.dead)[seed.floor_mod(farewells_each)])
    + paragraphs("{judgment(ending)} This is what happened in the dark:")
    + [""]
    + notebook.truth(ending.night)
    + afterword(ending, was_helped)
}
