// What's proved of every line that the player may type. The game calls none of this. The claims are
// here because one on `respond` or its helpers would hide their code from a proof about two runs.
part of session

pub fn only_a_new_question_costs(edit session: Session, line: Str) {
  proved require session.phase != :over

  // A line costs one if it's a new question and there's time for it, and is answered in the
  // evidence. Any other line leaves the game as it was.
  claim if old session.phase == :questioning
      and commands.parse(line) returns :ask(question)
      and old session.game.questions_left > 0
      and not (old session.game.evidence.heard).any(said => said.question() == question) {
    session.game.questions_left == old session.game.questions_left - 1
      and session.game.evidence.heard.size == old session.game.evidence.heard.size + 1
      and session.game.evidence.heard.last()?.question() == question
  } else {
    session.game == old session.game
  }

  // The allowance never changes, so `rules` always gives the number that the opening did.
  claim session.game.questions_allowed == old session.game.questions_allowed

  // Only a name or "quit" ends the game.
  claim (session.phase == :over)
    == (commands.parse(line) returns :quit
      or (old session.phase == :questioning and commands.parse(line) returns :accuse(_)))

  // Only a hint or a why that's answered counts as help, and it's never forgotten.
  claim session.was_helped
    == (old session.was_helped
      or (old session.phase == :questioning
        and commands.parse(line) returns :hint | :who_is_cleared | :why_not(_)))

  _ = session.respond(line)
}

// The night is private to the game, so this looks at the one that an ending would show.
pub proof fn any_allowance_has_the_same_night(
  seed: Int,
  ink: Ink,
  one: Allowance,
  other: Allowance,
) {
  claim Session.new(seed, ink, one).game.accuse(:you).night
    == Session.new(seed, ink, other).game.accuse(:you).night
}

// Whether two sessions differ in nothing but the real night, the supper's number and whether the
// player has had help. The night can be dealt again from its number, so that has to be kept out of
// the replies too. The allowance is covered by the proof below.
spec fn look_alike(one: Session, other: Session) -> Bool {
  one.game.evidence == other.game.evidence
    and one.game.questions_left == other.game.questions_left
    and (one.ink, one.phase) == (other.ink, other.phase)
}

// `look_alike` needn't compare the allowance. A claim on `Game` makes it the questions that are
// left plus the answers that were paid for, and those are in the evidence.
pub proof fn look_alikes_have_the_same_allowance(one: Session, other: Session) {
  require look_alike(one, other)
  claim one.game.questions_allowed == other.game.questions_allowed
}

pub proof fn opening_hides_the_night(one: Session, other: Session) {
  require look_alike(one, other)
  claim if one.seed == other.seed { one.opening() == other.opening() }

  // The number shows in the title, and changes no other line.
  claim if one.opening() returns lines and other.opening() returns others {
    lines[1..] == others[1..]
  }
}

// Two sessions that look alike print the same lines, and go on looking alike, until a name is given
// or a new answer differs.
pub fn reply_hides_the_night(edit one: Session, edit other: Session, line: Str) -> ProofOnly<Bool>
    fails nothing {
  proved require look_alike(one, other) and one.phase != :over
  claim result

  command = commands.parse(line) catch _ { Command.blank }
  if one.phase == :questioning and command is :accuse(_) { return proof_only(true) }

  replies = (one.respond(line), other.respond(line))
  proof_only(
    if one.game.evidence == other.game.evidence {
      replies.0 == replies.1 and look_alike(one, other)
    }
  )
}
