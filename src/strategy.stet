// Which questions are sure to end in proof. This sees only the evidence, as the player does.
part strategy_lemmas

import ./evidence { Evidence, Remains, fits }
import ./night { Night, Person }
import ./testimony { Question, Testimony, all_questions, answer }

pub type Advice = name_them | ask(Question) | too_late

// Nobody but this person could be dead.
pub spec fn is_proved(person: Person, spoons: [Remains; 5], heard: [Testimony]) -> Bool {
  every night: Night {
    if fits(night, spoons, heard) { night.hands.dead == person }
  }
}

// There's a way of asking that ends in proof within this many questions, whatever the answers are.
pub spec fn is_winnable(spoons: [Remains; 5], heard: [Testimony], questions: Int) -> Bool {
  decreases max(questions, 0)

  (any person: Person { is_proved(person, spoons, heard) })
    or (questions > 0 and any question: Question {
      every night: Night {
        if fits(night, spoons, heard) {
          is_winnable(spoons, heard + [answer(night, question)], questions - 1)
        }
      }
    })
}

// No question can tell these nights apart.
pub spec fn answer_alike(one: Night, other: Night) -> Bool {
  every question: Question { answer(one, question) == answer(other, question) }
}

fn agree_on_the_dead(nights: [Night]) -> Bool {
  nights.all(night => night.hands.dead == nights[0].hands.dead)
}

spec fn answering_like(night: Night, question: Question, nights: [Night]) -> [Night] {
  nights.filter(other => answer(other, question) == answer(night, question))
}

// The same as `is_winnable`, in terms of a list of the nights that are still possible.
spec fn is_settled(nights: [Night], questions: Int) -> Bool {
  decreases max(questions, 0)

  (every night in nights { night.hands.dead == nights[0].hands.dead })
    or (questions > 0 and any question: Question {
      every night in nights {
        is_settled(answering_like(night, question, nights), questions - 1)
      }
    })
}

// Whether the question's answer is in doubt, and every answer can be followed up in time.
spec fn is_worth_asking(question: Question, nights: [Night], left: Int) -> Bool {
  (any night in nights { answer(night, question) != answer(nights[0], question) })
    and every night in nights { is_settled(answering_like(night, question, nights), left) }
}

fn can_settle(nights: [Night], questions: Size) -> Bool {
  claim result == is_settled(nights, questions)

  if agree_on_the_dead(nights) { return true }
  proof if is_settled(nights, questions) { some_question_is_worth_asking(nights, questions) }
  if questions == 0 { return false }

  for question in all_questions() {
    if is_safe(question, nights, questions - 1) { return true }
  }

  false
}

// Whether every answer to the question can be followed up with the questions that will be left.
fn is_safe(question: Question, nights: [Night], left: Size) -> Bool {
  claim if result {
    every night in nights { is_settled(answering_like(night, question, nights), left) }
  }

  claim if is_worth_asking(question, nights, left) { result }

  // A question whose answer is already certain would only be wasted.
  groups = nights.group_by(night => answer(night, question))

  // These three steps keep the proof quick. Two answers make two groups.
  prove every night in nights {
    if answer(night, question) != answer(nights[0], question) { groups.size > 1 }
  }

  // Every night is in the group for its answer.
  prove every night in nights {
    groups.get(answer(night, question)) is some(group)
      and identical(group, answering_like(night, question, nights))
  }

  // And every group is for some night's answer.
  prove every _, group in groups {
    nights.has(group[0]) and identical(group, answering_like(group[0], question, nights))
  }

  groups.size > 1 and groups.all((_, group) => can_settle(group, left))
}

// The fewest questions that are sure to end in proof, or none if that's more than `limit`.
pub fn questions_needed(evidence: Evidence, limit: Size) -> Size? {
  claim if result is some(needed) {
    needed <= limit and is_winnable(evidence.spoons, evidence.heard, needed)
  }

  nights = evidence.possible_nights()
  for questions in 0..=limit {
    if can_settle(nights, questions) {
      proof settled_is_winnable(nights, evidence.spoons, evidence.heard, questions)
      return questions
    }
  }

  none
}

// The next step on the shortest way to a proof that takes no luck.
pub fn advise(evidence: Evidence, questions_left: Size) -> Advice {
  claim (result is :name_them)
    == any person: Person { is_proved(person, evidence.spoons, evidence.heard) }
  claim if result is :ask(question) {
    questions_left > 0 and every night: Night {
      if fits(night, evidence.spoons, evidence.heard) {
        is_winnable(evidence.spoons, evidence.heard + [answer(night, question)], questions_left - 1)
      }
    }
  }

  // The host never gives up while a proof is still certain.
  claim if result is :too_late {
    not is_winnable(evidence.spoons, evidence.heard, questions_left)
  }

  nights = evidence.possible_nights()
  if agree_on_the_dead(nights) { return :name_them }

  for left in 0..questions_left {
    invariant not is_settled(nights, left)

    proof if is_settled(nights, left + 1) { some_question_is_worth_asking(nights, left + 1) }
    question = all_questions().first_where(each => is_safe(each, nights, left)) else continue
    prove every night: Night {
      if fits(night, evidence.spoons, evidence.heard) {
        is_winnable(evidence.spoons, evidence.heard + [answer(night, question)], questions_left - 1)
      }
    } by {
      spare_question_does_no_harm(answering_like(night, question, nights), left, questions_left - 1)
      settled_is_winnable(
        answering_like(night, question, nights),
        evidence.spoons,
        evidence.heard + [answer(night, question)],
        questions_left - 1,
      )
    }

    return :ask(question)
  }

  proof if is_winnable(evidence.spoons, evidence.heard, questions_left) {
    winnable_is_settled(nights, evidence.spoons, evidence.heard, questions_left)
  }

  :too_late
}
