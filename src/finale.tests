import ./game { Verdict }
import ./playing { between, play, say, screen_after, supper, supper_before_dark }
import ./samples { sample_night }

fn told(named: Person, verdict: Verdict, suspects: [Person]) -> Text {
  night = sample_night()
  ending = Ending { night, named, verdict, evidence: at_lamplight(night), suspects }
  tell(ending, false, 0, :plain).join(" ")
}

test "the dead hold out a palm, and the spoon lies whole" {
  text = told(:fenn, :proved, [:fenn])
  expect text.contains("Dr Fenn brings a hand up from under the cloth, and holds out a palm.")
  expect text.contains("The spoon lies there, perfectly whole.")
  expect text.contains("PROVED. It was Dr Fenn")
}

test "a guess is told who else it could have been" {
  expect told(:fenn, :guessed, [:you, :fenn, :orme]).contains("could have been you or Mr Orme.")
}

test "the living melt the spoon, once the gloves are off" {
  text = told(:lovell, :wrong, [:fenn])
  expect text.contains("Miss Lovell draws off the gloves")
  expect not text.contains("perfectly whole")
  expect text.contains("WRONG. It was Dr Fenn. The evidence had already cleared Miss Lovell.")
  expect told(:lovell, :wrong, [:fenn, :lovell]).contains("still allowed your guess")
}

test "every ending fits the terminal" {
  var night = sample_night()
  night.hands.dead = each(Person.all)
  named = each(Person.all)
  verdict: Verdict = if named == night.hands.dead { :guessed } else { :wrong }
  ending = Ending { night, named, verdict, evidence: at_lamplight(night), suspects: Person.all }
  lines = tell(ending, false, each(-1, 0, 1), :plain)
  expect lines.all(line => line.char_count() < 80)
}

// The part of an ending that follows the table of what happened.
fn from_the_key(ending: Str) -> Str {
  ending[(ending.find_bytes("  (gloved") else panic("no key"))..]
}

test "a wrong name is explained, even if the evidence allowed it" {
  var session = supper(115)
  expect from_the_key(screen_after(edit session, "name fenn")) == """
      (gloved)   *dead*   ~dead, but warm from the teacup~
      Teacup: you, just before yellow

    Suppose Dr Fenn were dead.
      Gloves on Ashby: violet lost too many drops.
      Gloves on Crewe: yellow lost too few drops.
      Gloves on Fenn: yellow lost too few drops.
      Gloves on Lovell: yellow lost too few drops.
      Gloves on Orme: fits.
    The evidence doesn't clear Dr Fenn.

    You could have proved it by asking Mrs Ashby about the green spoon, then Mrs
    Ashby about hands, then Miss Lovell about hands.
    """
}

test "a wrong name is explained by all that had been heard" {
  var session = supper(113)
  play(edit session, ["ashby hands", "crewe hands", "fenn hands", "lovell hands"])
  expect from_the_key(screen_after(edit session, "name orme")) == """
      (gloved)   *dead*
      Teacup: Orme, just before violet

    Suppose Mr Orme were dead.
      Gloves on Lovell: nobody could have had the teacup.
    The evidence clears Mr Orme.

    You could have proved it by asking Captain Crewe about the red spoon, then
    Mrs Ashby about the green spoon, then Mrs Ashby about hands.
    """
}

test "a lucky guess is shown the first other person who wasn't cleared" {
  var session = supper(3)
  play(edit session, ["ask ashby green"])
  expect from_the_key(screen_after(edit session, "name lovell")) == """
      (gloved, and dead as well)
      Teacup: Fenn, just before green

    Suppose Mrs Ashby were dead.
      Gloves on Ashby: green lost too few drops.
      Gloves on Crewe: violet lost too many drops.
      Gloves on Fenn: fits, with the teacup before violet.
      Gloves on Lovell: needs the teacup before both blue and violet.
      Gloves on Orme: needs the teacup before both blue and violet.
    The evidence doesn't clear Mrs Ashby.

    You could have proved it by asking Mrs Ashby about the violet spoon, then Dr
    Fenn about hands.
    """
}

test "an ending without proof lists questions that do prove it" {
  set_time_limit(120s)
  start = supper(each(0..8))

  // The list starts afresh, whatever has been asked.
  var session = copy start
  play(edit session, ["ask orme blue"])
  questions = between(say(edit session, "name me"), "proved it by asking ", ".")

  session = start
  for question in questions.split_text(", then ") { play(edit session, ["ask {question}"]) }
  expect say(edit session, "notes").contains("[{4 - questions.split_text(", then ").size} question")
  expect not between(say(edit session, "why"), "Not cleared: ", "[").contains(",")
}

test "a dead player who had the teacup is shown the one warm pass" {
  var session = supper(21)
  play(edit session, ["ask Mrs Ashby about hands", "ask Mrs Ashby about blue"])
  play(edit session, ["ask Dr Fenn about hands"])
  expect say(edit session, "hint").contains("You have heard enough.")

  ending = screen_after(edit session, "accuse myself!")
  expect ending.replace("\n", " ").contains("hold out your palm. The tea has long since worn off.")
  expect ending.ends_with("""
    PROVED. It was you, and nobody else fitted the evidence. This is what
    happened in the dark:

      Spoon   Hands  Drops  Cold  Route
      red       3      2     1    *you* > Crewe > Fenn
      yellow    3      2     1    Crewe > Ashby > *you*
      green     4      3     1    (Lovell) > Orme > ~you~ > Fenn
      blue      4      3     1    Crewe > Ashby > (Lovell) > Orme
      violet    4      3     1    Orme > Crewe > Ashby > *you*
      (gloved)   *dead*   ~dead, but warm from the teacup~
      Teacup: you, just before green
    """)
}

fn proved_after(lines: [Str]) -> Text {
  var session = supper_before_dark(12)
  play(edit session, lines)
  play(edit session, ["ask ashby why she wore gloves", "ask crewe hands", "ask ashby red"])
  from_the_key(screen_after(edit session, "name ashby"))
}

test "a proof is unaided despite the first line, a refused line or a look at the notes" {
  first = each("", "why", "why fenn", "hint")
  expect proved_after([first, "why fen", "why not", "hint me", "help", "look", "notes", "rules"])
    == """
        (gloved)   *dead*
        Teacup: Lovell, just before green

      You needed no help from Madame Lecoq.
      """
}

test "a hint or a why that's answered counts as help" {
  expect proved_after(["", each("hint", "why", "why fenn", "why not me")])
    == "  (gloved)   *dead*\n  Teacup: Lovell, just before green"
}
