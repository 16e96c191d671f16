// The inductions behind the search's claims. Each is on the number of questions left.
part of strategy

// If some questions are enough for a proof, then all of them together leave just one person.
pub proof fn winnable_has_one_answer(
  one: Night,
  other: Night,
  spoons: [Remains; 5],
  heard: [Testimony],
  questions: Int,
) {
  require fits(one, spoons, heard) and fits(other, spoons, heard) and answer_alike(one, other)
  require is_winnable(spoons, heard, questions)
  claim one.hands.dead == other.hands.dead
  decreases max(questions, 0)

  if questions > 0 {
    prove every question: Question {
      if is_winnable(spoons, heard + [answer(one, question)], questions - 1) {
        one.hands.dead == other.hands.dead
      }
    } by {
      winnable_has_one_answer(one, other, spoons, heard + [answer(one, question)], questions - 1)
    }
  }
}

pub proof fn more_questions_still_win(
  spoons: [Remains; 5],
  heard: [Testimony],
  fewer: Int,
  more: Int,
) {
  require is_winnable(spoons, heard, fewer) and fewer <= more
  claim is_winnable(spoons, heard, more)
  decreases max(fewer, 0)

  if fewer > 0 {
    prove every question: Question {
      every night: Night {
        if is_winnable(spoons, heard + [answer(night, question)], fewer - 1) {
          is_winnable(spoons, heard + [answer(night, question)], more - 1)
        }
      }
    } by {
      more_questions_still_win(spoons, heard + [answer(night, question)], fewer - 1, more - 1)
    }
  }
}

proof fn spare_question_does_no_harm(nights: [Night], fewer: Int, more: Int) {
  require is_settled(nights, fewer) and fewer <= more
  claim is_settled(nights, more)
  decreases max(fewer, 0)

  if fewer > 0 {
    prove every question: Question {
      every night: Night {
        if is_settled(answering_like(night, question, nights), fewer - 1) {
          is_settled(answering_like(night, question, nights), more - 1)
        }
      }
    } by {
      spare_question_does_no_harm(answering_like(night, question, nights), fewer - 1, more - 1)
    }
  }
}

// The search loses nothing by skipping a question whose answer is certain.
proof fn some_question_is_worth_asking(nights: [Night], questions: Int) {
  require is_settled(nights, questions)
  require any night in nights { night.hands.dead != nights[0].hands.dead }
  claim any question: Question { is_worth_asking(question, nights, questions - 1) }
  decreases max(questions, 0)

  if is_settled(nights, questions - 1) {
    some_question_is_worth_asking(nights, questions - 1)
    prove every question: Question {
      every night: Night {
        if is_settled(answering_like(night, question, nights), questions - 2) {
          is_settled(answering_like(night, question, nights), questions - 1)
        }
      }
    } by {
      spare_question_does_no_harm(
        answering_like(night, question, nights),
        questions - 2,
        questions - 1,
      )
    }
  } else {
    // Every question is needed, so the first can't be one that leaves the nights as they were.
    prove every question: Question {
      if every night in nights { answer(night, question) == answer(nights[0], question) } {
        identical(answering_like(nights[0], question, nights), nights)
      }
    }
  }
}

proof fn winnable_is_settled(
  nights: [Night],
  spoons: [Remains; 5],
  heard: [Testimony],
  questions: Int,
) {
  require every night in nights { fits(night, spoons, heard) }
  require is_winnable(spoons, heard, questions)
  claim is_settled(nights, questions)
  decreases max(questions, 0)

  if questions > 0 {
    prove every question: Question {
      every night: Night {
        if is_winnable(spoons, heard + [answer(night, question)], questions - 1) {
          is_settled(answering_like(night, question, nights), questions - 1)
        }
      }
    } by {
      winnable_is_settled(
        answering_like(night, question, nights),
        spoons,
        heard + [answer(night, question)],
        questions - 1,
      )
    }
  }
}

proof fn settled_is_winnable(
  nights: [Night],
  spoons: [Remains; 5],
  heard: [Testimony],
  questions: Int,
) {
  require every night: Night {
    if fits(night, spoons, heard) { nights.has(night) }
  }

  require is_settled(nights, questions)
  claim is_winnable(spoons, heard, questions)
  decreases max(questions, 0)

  if every night in nights { night.hands.dead == nights[0].hands.dead } {
    // The base case: every night that fits is in the list, and they all name the same person.
    prove is_proved(if nights.size == 0 { Person.you } else { nights[0].hands.dead }, spoons, heard)
  } else {
    prove every question: Question {
      every night: Night {
        if is_settled(answering_like(night, question, nights), questions - 1) {
          is_winnable(spoons, heard + [answer(night, question)], questions - 1)
        }
      }
    } by {
      settled_is_winnable(
        answering_like(night, question, nights),
        spoons,
        heard + [answer(night, question)],
        questions - 1,
      )
    }
  }
}
