import ./evidence { at_lamplight }
import ./samples { sample_night }
import ./testimony { Question, answer }

test "the notes begin with what the player remembers" {
  expect notes(at_lamplight(sample_night())) == [
    "  Spoon   Hands  Drops  Cold  Route",
    "  red       3      2     1    Ashby > Fenn > you",
    "  yellow    3      3     0    Crewe > you > Orme",
    "  green     3      3     0    Orme > ? > Ashby  (Crewe/Fenn/Lovell)",
    "  blue      4      2     2    Crewe > ? > ? > Orme  (Ashby/Fenn/Lovell)",
    "  violet    4      3     1    Lovell > Ashby > you > Crewe",
    "  Gloves: ?",
    "  Teacup: ?",
    "  Neither: you",
  ]
}

test "answers fill in the notes" {
  var evidence = at_lamplight(sample_night())
  for question in [
    Question.spoon(:crewe, :green),
    :spoon(:orme, :blue),
    :hands(:fenn),
    :hands(:lovell),
  ] {
    evidence.heard.push(answer(sample_night(), question))
  }

  expect notes(evidence)[3..] == [
    "  green     3      3     0    Orme > ? > Ashby  (Fenn/Lovell)",
    "  blue      4      2     2    Crewe > ? > Fenn > Orme  (Ashby/Lovell)",
    "  violet    4      3     1    Lovell > Ashby > you > Crewe",
    "  Gloves: Lovell",
    "  Teacup: Fenn, just before green",
    "  Neither: you",
  ]
}

test "the truth marks each cold hand, and the borrowed warmth" {
  expect truth(sample_night())[1..] == [
    "  red       3      2     1    Ashby > *Fenn* > you",
    "  yellow    3      3     0    Crewe > you > Orme",
    "  green     3      3     0    Orme > ~Fenn~ > Ashby",
    "  blue      4      2     2    Crewe > (Lovell) > *Fenn* > Orme",
    "  violet    4      3     1    (Lovell) > Ashby > you > Crewe",
    "  (gloved)   *dead*   ~dead, but warm from the teacup~",
  ]
}
