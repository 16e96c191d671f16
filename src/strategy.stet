// Which questions are sure to end in proof. This sees only the evidence, as the player does.
import ./evidence { Evidence, Remains, fits }
import ./night { Night, Person }
import ./testimony { Question, Testimony, answer, questions_for }

pub type Advice = name_them | ask(Question) | too_late

// Nobody but this person could be dead.
pub spec fn is_proved(person: Person, spoons: [Remains; 5], heard: [Testimony]) -> Bool {
  every night: Night {
    if fits(night, spoons, heard) { night.hands.dead == person }
  }
}

// There's a way of asking that ends in proof within this many questions, whatever the answers are.
pub spec fn is_winnable(spoons: [Remains; 5], heard: [Testimony], questions: Int) -> Bool {
  decreases max(questions, 0)

  (any person: Person { is_proved(person, spoons, heard) })
    or (questions > 0 and any question: Question {
      every night: Night {
        if fits(night, spoons, heard) {
          is_winnable(spoons, heard + [answer(night, question)], questions - 1)
        }
      }
    })
}

// No question can tell these nights apart.
pub spec fn answer_alike(one: Night, other: Night) -> Bool {
  every question: Question { answer(one, question) == answer(other, question) }
}

// If some questions are enough for a proof, then all of them together leave just one person.
pub proof fn winnable_has_one_answer(
  one: Night,
  other: Night,
  spoons: [Remains; 5],
  heard: [Testimony],
  questions: Int,
) {
  require fits(one, spoons, heard) and fits(other, spoons, heard) and answer_alike(one, other)
  require is_winnable(spoons, heard, questions)
  claim one.hands.dead == other.hands.dead
  decreases max(questions, 0)

  if questions > 0 {
    prove every question: Question {
      if is_winnable(spoons, heard + [answer(one, question)], questions - 1) {
        one.hands.dead == other.hands.dead
      }
    } by {
      winnable_has_one_answer(one, other, spoons, heard + [answer(one, question)], questions - 1)
    }
  }
}

const all_questions: List<Question> = Person.all.flat_map(person => questions_for(person))

fn agree_on_the_dead(nights: [Night]) -> Bool {
  nights.all(night => night.hands.dead == nights[0].hands.dead)
}

spec fn answering_like(night: Night, question: Question, nights: [Night]) -> [Night] {
  nights.filter(other => answer(other, question) == answer(night, question))
}

// The same as `is_winnable`, in terms of a list of the nights that are still possible.
spec fn is_settled(nights: [Night], questions: Int) -> Bool {
  decreases max(questions, 0)

  (every night in nights { night.hands.dead == nights[0].hands.dead })
    or (questions > 0 and any question: Question {
      every night in nights {
        is_settled(answering_like(night, question, nights), questions - 1)
      }
    })
}

fn can_settle(nights: [Night], questions: Size) -> Bool {
  claim if result { is_settled(nights, questions) }

  agree_on_the_dead(nights)
    or (questions > 0 and all_questions.any(question => is_safe(question, nights, questions - 1)))
}

// Whether every answer to the question can be followed up with the questions that will be left.
fn is_safe(question: Question, nights: [Night], left: Size) -> Bool {
  claim if result {
    every night in nights { is_settled(answering_like(night, question, nights), left) }
  }

  // A question whose answer is already certain would only be wasted.
  groups = nights.group_by(night => answer(night, question))
  groups.size > 1 and groups.all((_, group) => can_settle(group, left))
}

proof fn settled_is_winnable(
  nights: [Night],
  spoons: [Remains; 5],
  heard: [Testimony],
  questions: Int,
) {
  require every night: Night {
    if fits(night, spoons, heard) { nights.has(night) }
  }

  require is_settled(nights, questions)
  claim is_winnable(spoons, heard, questions)
  decreases max(questions, 0)

  if every night in nights { night.hands.dead == nights[0].hands.dead } {
    // The base case: every night that fits is in the list, and they all name the same person.
    prove is_proved(if nights.size == 0 { Person.you } else { nights[0].hands.dead }, spoons, heard)
  } else {
    prove every question: Question {
      every night: Night {
        if is_settled(answering_like(night, question, nights), questions - 1) {
          is_winnable(spoons, heard + [answer(night, question)], questions - 1)
        }
      }
    } by {
      settled_is_winnable(
        answering_like(night, question, nights),
        spoons,
        heard + [answer(night, question)],
        questions - 1,
      )
    }
  }
}

// The fewest questions that are sure to end in proof, or none if that's more than `limit`.
pub fn questions_needed(evidence: Evidence, limit: Size) -> Size? {
  claim if result is some(needed) {
    needed <= limit and is_winnable(evidence.spoons, evidence.heard, needed)
  }

  nights = evidence.possible_nights()
  for questions in 0..=limit {
    if can_settle(nights, questions) {
      proof settled_is_winnable(nights, evidence.spoons, evidence.heard, questions)
      return questions
    }
  }

  none
}

// The next step on the shortest way to a proof that takes no luck.
pub fn advise(evidence: Evidence, questions_left: Size) -> Advice {
  claim (result is :name_them)
    == any person: Person { is_proved(person, evidence.spoons, evidence.heard) }
  claim if result is :ask(question) {
    any left in 0..questions_left {
      every night: Night {
        if fits(night, evidence.spoons, evidence.heard) {
          is_winnable(evidence.spoons, evidence.heard + [answer(night, question)], left)
        }
      }
    }
  }

  nights = evidence.possible_nights()
  if agree_on_the_dead(nights) {
    prove is_proved(
      if nights.size == 0 { Person.you } else { nights[0].hands.dead },
      evidence.spoons,
      evidence.heard,
    )
    return :name_them
  }

  for left in 0..questions_left {
    question = all_questions.first_where(each => is_safe(each, nights, left)) else continue
    prove every night: Night {
      if fits(night, evidence.spoons, evidence.heard) {
        is_winnable(evidence.spoons, evidence.heard + [answer(night, question)], left)
      }
    } by {
      settled_is_winnable(
        answering_like(night, question, nights),
        evidence.spoons,
        evidence.heard + [answer(night, question)],
        left,
      )
    }

    return :ask(question)
  }

  :too_late
}
