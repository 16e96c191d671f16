// How every test plays a numbered supper.
import ./game { Allowance, usual_allowance }
import ./session { Session }

// The host has explained the rules, and the next line will put out the lamps.
pub fn supper_before_dark(number: Int, questions: Allowance = usual_allowance) -> Session {
  Session.new(number, :plain, questions)
}

// The lamps have been put out and lit again.
pub fn supper(number: Int, questions: Allowance = usual_allowance) -> Session {
  var session = supper_before_dark(number, questions)
  _ = session.respond("")
  session
}

// Types each line, and ignores the replies.
pub fn play(edit session: Session, lines: [Str]) {
  for line in lines { _ = session.respond(line) }
}

// The reply and its prompt as one line, for checking words wherever they were wrapped.
pub fn say(edit session: Session, line: Str) -> Text { "{session.respond(line).join(" ").trim()}" }

// The reply as it's laid out, without the blank line before it or the prompt after it.
pub fn screen_after(edit session: Session, line: Str) -> Text {
  lines = session.respond(line)
  expect lines[0] == ""
  "{lines[1..].join("\n").cut_text("\n\n[").0}"
}

// The whole reply to a refused line, as `say` gives it.
pub fn refusal(message: Str, left: Int) -> Text {
  "{message}  [{left} questions left. Ask, or name the dead.]"
}

// The text between the two phrases. The first has to be there.
pub fn between(text: Str, before: Str, after: Str) -> Text {
  "{(text.cut_text(before).1 else panic("no {before} in {text}")).cut_text(after).0}"
}
