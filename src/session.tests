const first_supper = Session.new(1, :plain)

fn begun() -> Session {
  var session = first_supper
  _ = session.respond("")
  session
}

test "mistakes, repeats and looking are free" {
  var session = begun()
  _ = session.respond("ask fenn hands")
  line = each(
    "ask fen red",
    "ask fenn",
    "name",
    "dance",
    "",
    "look",
    "notes",
    "rules",
    "help",
    "hint",
    "fenn tea",
    "ask me red",
  )
  expect session.respond(line).last() == "[3 questions left. Ask, or name the dead.]"
}

test "after four questions, only a name will do" {
  var session = begun()
  for guest in ["ashby", "crewe", "fenn", "lovell"] { _ = session.respond("ask {guest} hands") }
  expect session.respond("ask orme hands")
    == ["", host.out_of_time, "", "[No questions left. Name the dead.]"]

  _ = session.respond("name orme")
  expect session.phase == :over
}

test "the first line only puts out the lamps, unless it's quit" {
  var session = first_supper
  _ = session.respond(each("name fenn", "ask fenn red", "yes"))
  expect session.phase == :questioning and session.game.questions_left == 4

  session = first_supper
  _ = session.respond("quit")
  expect session.phase == :over
}

test "any line gets an answer that fits the terminal" (line: Text) {
  var session = Session { ..first_supper, phase: :questioning }
  expect session.respond(line).all(shown => shown.char_count() < 80)
}
