import ./evidence { at_lamplight }
import ./samples { sample_night }

// A slow search that skips no question, and works out the suspects afresh after each answer.
fn model_can_win(evidence: Evidence, questions: Int) -> Bool {
  if evidence.suspects().size == 1 { return true }
  questions > 0 and all_questions().any(question => {
    answers = Set.of(evidence.possible_nights().map(night => answer(night, question)))
    answers.all(heard => {
      model_can_win(Evidence { ..evidence, heard: evidence.heard + [heard] }, questions - 1)
    })
  })
}

test "the search agrees with a slow one, after any first question" {
  var evidence = at_lamplight(sample_night())
  evidence.heard.push(answer(sample_night(), each(all_questions())))
  limit = Size(each(0..=1))
  expect (questions_needed(evidence, limit) is not none) == model_can_win(evidence, limit)
  expect (advise(evidence, limit) is not :too_late) == model_can_win(evidence, limit)
}

test "evidence that can't tell two people apart is never enough" {
  // Fenn and Orme hold the same spoons, and neither has the teacup.
  var night = sample_night()
  night.hands.teacup.holder = :ashby
  night.routes[0].first = :orme
  night.routes[1].second = :fenn
  expect night.is_legal()
  expect questions_needed(at_lamplight(night), 4) is none
  expect advise(at_lamplight(night), 4) == :too_late
}

test "advice leads to the dead in as many questions as were needed" {
  var evidence = at_lamplight(sample_night())
  var left = questions_needed(evidence, 4) else panic("the sample can be solved")
  expect left > 0
  while advise(evidence, left) is :ask(question) {
    evidence.heard.push(answer(sample_night(), question))
    left -= 1
  }

  expect advise(evidence, left) == :name_them
  expect evidence.suspects() == [:fenn]
}
