import ./samples { sample_night }
import ./strategy { advise }

fn sample_game() -> Game { Game.of(sample_night(), usual_allowance) }

test "a fifth question is refused, but a repeated one is still answered" {
  var game = sample_game()
  for person in [Person.ashby, :crewe, :fenn, :orme] {
    expect game.ask(:hands(person)) is :answered(_)
  }

  expect game.ask(:hands(:lovell)) == :out_of_time
  expect game.ask(:hands(:fenn)) == :already_known(:held(:fenn, :teacup(:green)))
  expect game.questions_left == 0
}

test "asking yourself is free" {
  var game = sample_game()
  expect game.ask(:spoon(:you, :red)) == :already_known(:handled(:you, :red, :ended(:fenn)))
  expect game.questions_left == 4
}

test "the right name without the evidence is only a guess" {
  expect sample_game().accuse(:fenn).verdict == :guessed
  expect sample_game().accuse(:orme).verdict == :wrong
}

test "taking advice ends in proof, even after wasting a question" {
  var rng = random.new(each(0..8))
  var game = Game.new(edit rng, usual_allowance)
  expect game.ask(:spoon(game.evidence.remains(:red).first, :red)) is not :out_of_time
  while advise(game.evidence, game.questions_left) is :ask(question) {
    expect game.ask(question) is :answered(_)
  }

  expect game.accuse(game.night.hands.dead).verdict == :proved
}
