// The last spoon.
import ./cast { full_name, listed }
import ./game { Ending }
import ./last_words { farewells, farewells_each, retort }
import ./night { Hands, Person }
import ./notebook
import ./pictures { Ink, cold_palm }
import ./prose { paragraphs }

fn holds_out_palm(person: Person, hands: Hands) -> Text {
  name = full_name(person)
  gesture = match (person == :you, person == hands.gloved) {
    (true, true) => "You draw off the gloves, a finger at a time, and hold out your palm."
    (true, false) => "You bring your hand up from under the cloth, and hold out your palm."
    (false, true) => "{name} draws off the gloves, a finger at a time, and holds out a palm."
    (false, false) => "{name} brings a hand up from under the cloth, and holds out a palm."
  }

  if person == hands.teacup.holder { "{gesture} The tea has long since worn off." } else { gesture }
}

fn named_rightly(hands: Hands, ink: Ink) -> List<Text> {
  paragraphs("{holds_out_palm(hands.dead, hands)} Madame Lecoq lays the last spoon in it.")
    + [""]
    + cold_palm(ink)
    + paragraphs("The clock goes through a whole minute. The spoon lies there, perfectly whole.")
}

fn named_wrongly(named: Person, hands: Hands) -> List<Text> {
  paragraphs("""
    {holds_out_palm(named, hands)} Madame Lecoq lays the last spoon in it. The bowl sags, and a
    bright drop runs away along the life line.

    {retort(named)}

    Madame Lecoq lifts what is left with her tongs, and carries it round the table until she comes
    to {full_name(hands.dead)}. {holds_out_palm(hands.dead, hands)} There the spoon stops melting,
    and its last drop hangs and hardens.
    """)
}

fn judgment(ending: Ending) -> Text {
  dead = ending.night.hands.dead
  others = ending.suspects.filter(person => person != dead).map(person => "{full_name(person)}")
  match ending.verdict {
    :proved => "PROVED. It was {full_name(dead)}, and nobody else fitted the evidence."
    :guessed => "A LUCKY GUESS. It was {full_name(dead)}, but for all you had heard, it could have been {listed(others, "or")}."
    :wrong => if ending.suspects.has(ending.named) {
      "WRONG. It was {full_name(dead)}. The evidence still allowed your guess, but it hadn't proved it."
    } else {
      "WRONG. It was {full_name(dead)}. The evidence had already cleared {full_name(ending.named)}."
    }
  }
}

// The seed chooses among the last words.
pub fn tell(ending: Ending, seed: Int, ink: Ink) -> List<Text> {
  hands = ending.night.hands
  test_of_palm = match ending.verdict {
    :proved | :guessed => named_rightly(hands, ink)
    :wrong => named_wrongly(ending.named, hands)
  }

  test_of_palm
    + paragraphs(farewells(hands.dead)[seed.floor_mod(farewells_each)])
    + paragraphs("{judgment(ending)} This is what happened in the dark:")
    + [""]
    + notebook.truth(ending.night)
}
