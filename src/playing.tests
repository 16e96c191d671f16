// Helpers for the tests that play a numbered supper.
import ./game { Allowance }
import ./session { Session }

// The lamps have been put out and lit again.
pub fn supper(number: Int, questions: Allowance) -> Session {
  var session = Session.new(number, :plain, questions)
  _ = session.respond("")
  session
}

// The reply, with its lines joined again.
pub fn say(edit session: Session, line: Str) -> Text { "{session.respond(line).join(" ").trim()}" }
