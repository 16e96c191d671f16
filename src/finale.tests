import ./game { Verdict }
import ./samples { sample_night }

fn told(named: Person, verdict: Verdict, suspects: [Person]) -> Text {
  night = sample_night()
  ending = Ending { night, named, verdict, evidence: at_lamplight(night), suspects }
  tell(ending, false, 0, :plain).join(" ")
}

test "the dead hold out a palm, and the spoon lies whole" {
  text = told(:fenn, :proved, [:fenn])
  expect text.contains("Dr Fenn brings a hand up from under the cloth, and holds out a palm.")
  expect text.contains("The spoon lies there, perfectly whole.")
  expect text.contains("PROVED. It was Dr Fenn")
}

test "a guess is told who else it could have been" {
  expect told(:fenn, :guessed, [:you, :fenn, :orme]).contains("could have been you or Mr Orme.")
}

test "the living melt the spoon, once the gloves are off" {
  text = told(:lovell, :wrong, [:fenn])
  expect text.contains("Miss Lovell draws off the gloves")
  expect not text.contains("perfectly whole")
  expect text.contains("WRONG. It was Dr Fenn. The evidence had already cleared Miss Lovell.")
  expect told(:lovell, :wrong, [:fenn, :lovell]).contains("still allowed your guess")
}

test "every ending fits the terminal" {
  var night = sample_night()
  night.hands.dead = each(Person.all)
  named = each(Person.all)
  verdict: Verdict = if named == night.hands.dead { :guessed } else { :wrong }
  ending = Ending { night, named, verdict, evidence: at_lamplight(night), suspects: Person.all }
  lines = tell(ending, false, each(-1, 0, 1), :plain)
  expect lines.all(line => line.char_count() < 80)
}
