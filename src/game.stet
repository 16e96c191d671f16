// One supper. The real night is private to this module until someone has been named.
import random { Rng }
import ./deal { deal, par }
import ./evidence { Evidence, at_lamplight, fits, memories }
import ./night { Night, Person }
import ./reasons { answers_to_clear, suppose }
import ./strategy {
  answer_alike, is_proved, is_winnable, more_questions_still_win, winnable_has_one_answer,
}
import ./testimony { Question, Testimony, answer, is_true }

// How many questions the player may ask. With fewer than par, a proof would take luck.
// The range is also spelled out in the message below, in the `--help` of main.stet's `Options`, and
// in host.stet's `in_words`. main.tests checks the first two against this type, and the compiler
// makes the last cover it.
pub type Allowance = Int
  where par <= it <= 9, "must be from 3 to 9, as a proof can take three questions"

// The player has one to spare.
pub const usual_allowance: Allowance = par + 1

pub type Game {
  night: Night,
  pub readonly evidence: Evidence,
  pub readonly questions_allowed: Allowance,
  pub readonly questions_left: Size,
}
  // What the player has seen and heard never rules out what really happened.
  claim fits(@night, @evidence.spoons, @evidence.heard)

  // `why` numbers all that follows the player's memories, so each of those has to have cost one.
  claim @evidence.heard.size == memories + @questions_allowed - @questions_left
  claim @questions_left <= @questions_allowed

pub type Reply = answered(Testimony) | already_known(Testimony) | out_of_time

pub type Verdict = proved | guessed | wrong

// `evidence` is what the player knew when the name was given, and `suspects` still fitted it.
pub data Ending {
  night: Night,
  named: Person,
  verdict: Verdict,
  evidence: Evidence,
  suspects: List<Person>,
}

pub fn Game.of(night: Night, questions_allowed: Allowance) -> Game {
  require night.is_legal()

  Game {
    night,
    evidence: at_lamplight(night),
    questions_allowed,
    questions_left: questions_allowed,
  }
}

pub fn Game.new(edit rng: Rng, questions_allowed: Allowance) -> Game {
  claim result.questions_allowed == questions_allowed and result.questions_left == questions_allowed
  claim result.evidence == at_lamplight(result.night)

  // The host promises that three good questions are always enough. This claim and the two proofs
  // below say 3 and not `par` on purpose, so that raising `par` can't quietly weaken the promise.
  claim is_winnable(result.evidence.spoons, result.evidence.heard, 3)

  // Whatever allowance is chosen, it's enough for a proof without luck.
  claim is_winnable(result.evidence.spoons, result.evidence.heard, result.questions_left) by {
    more_questions_still_win(result.evidence.spoons, result.evidence.heard, 3, questions_allowed)
  }

  // Nobody but the dead fits both the spoons and all that the guests could say.
  claim every other: Night {
    if fits(other, result.evidence.spoons, []) and answer_alike(other, result.night) {
      other.hands.dead == result.night.hands.dead
    }
  } by {
    winnable_has_one_answer(other, result.night, result.evidence.spoons, result.evidence.heard, 3)
  }

  Game.of(deal(edit rng), questions_allowed)
}

pub fn Game.ask(edit self, question: Question) -> Reply {
  claim @night == old @night and @evidence.spoons == old @evidence.spoons
  claim @questions_allowed == old @questions_allowed
  claim if result is :answered(said) | :already_known(said) {
    said.question() == question and is_true(said, @night)
  }

  // A new question is answered if there's time, costs one, and is noted down.
  claim (result is :already_known(_))
    == (old @evidence.heard).any(said => said.question() == question)
  claim if result is :out_of_time { old @questions_left == 0 }
  claim if result is :answered(said) {
    said == answer(@night, question)
      and @questions_left == old @questions_left - 1
      and @evidence.heard == old @evidence.heard + [said]
  } else {
    self == old self
  }

  said = answer(@night, question)
  if @evidence.heard.has(said) { return :already_known(said) }
  if @questions_left == 0 { return :out_of_time }

  @evidence.heard.push(said)
  @questions_left -= 1
  :answered(said)
}

pub fn Game.accuse(self, named: Person) -> Ending {
  claim result.night == @night and result.named == named and result.evidence == @evidence

  // Naming someone living is always wrong, so nobody living is ever said to have been proved dead.
  claim (result.verdict is :wrong) == (named != @night.hands.dead)
  claim (result.verdict is :proved) == is_proved(named, @evidence.spoons, @evidence.heard)
  claim every person: Person {
    result.suspects.has(person) == any night: Night {
      fits(night, @evidence.spoons, @evidence.heard) and night.hands.dead == person
    }
  }

  suspects = @evidence.suspects()
  verdict: Verdict = if named != @night.hands.dead {
    :wrong
  } else if suspects.all(suspect => suspect == named) {
    :proved
  } else {
    :guessed
  }

  Ending { night: @night, named, verdict, evidence: @evidence, suspects }
}

pub proof fn the_dead_is_never_cleared(game: Game) {
  claim answers_to_clear(game.night.hands.dead, game.evidence) is none
  claim suppose(game.night.hands.dead, game.evidence).any(line => line.1.is_fit())
}

pub proof fn proof_is_clearing_everyone_else(game: Game, named: Person) {
  claim if every person: Person { answers_to_clear(person, game.evidence) returns _ } {
    (game.accuse(named).verdict is :proved) == every person: Person {
      (answers_to_clear(person, game.evidence) is none) == (person == named)
    }
  }
}

// The game doesn't call this. It's here for its claim.
pub fn the_cleared_stay_cleared(edit game: Game, question: Question, person: Person) {
  claim if answers_to_clear(person, old game.evidence) is some(answers) {
    answers_to_clear(person, game.evidence) == answers
  }

  _ = game.ask(question)
}
