import ./samples { sample_night }
import ./testimony { Question }

fn after_asking(night: Night, questions: [Question]) -> Evidence {
  var evidence = at_lamplight(night)
  for question in questions { evidence.heard.push(answer(night, question)) }
  evidence
}

test "the player's own memory fills in a route" {
  evidence = at_lamplight(sample_night())
  expect evidence.possible_routes(:red) == [sample_night().route(:red)]
  expect evidence.possible_routes(:green).map(route => route.second) == [:crewe, :fenn, :lovell]
}

test "two cold hands on one spoon clear everyone who didn't hold it" {
  // The blue spoon lost two drops in four hands, and you never had it.
  expect not at_lamplight(sample_night()).suspects().has(:you)
}

test "a full loss doesn't clear someone who may have had the teacup" {
  evidence = after_asking(sample_night(), [:spoon(:fenn, :green)])
  expect evidence.remains(:green) == Remains { first: :orme, last: :ashby, hands: 3, drops: 3 }
  expect evidence.suspects().has(:fenn)
}

test "every answer together leaves just the night that happened" {
  evidence = after_asking(sample_night(), Person.all.flat_map(person => questions_for(person)))
  expect evidence.possible_nights() == [sample_night()]
}

test "evidence that contradicts itself leaves nobody" {
  var evidence = after_asking(sample_night(), [:hands(:lovell)])
  evidence.heard.push(:held(:orme, :gloves))
  expect evidence.suspects().is_empty()
}
