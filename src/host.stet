// What Madame Lecoq says before anyone is named. She never sees the real night.
import ./cast
import ./commands { Misunderstanding }
import ./game { Allowance }
import ./prose { hanging, paragraphs }
import ./strategy { Advice }

pub fn welcome() -> List<Text> {
  paragraphs("""
    The rain has taken the causeway to Nethermere, and supper has gone on too long. Six of you sit
    at Madame Lecoq's table: Mrs Ashby, a widow; Captain Crewe, of the ferry; Dr Fenn, who has been
    up since Tuesday; Miss Lovell, who is to be married; Mr Orme, who only came to tune the piano;
    and you.

    "One of you has died," says your host, "and has been too taken up with the evening to notice.
    It's no disgrace. But I do like to know." She opens a case of six gallium spoons, ties ribbons
    on five, and puts the last aside. "These will go round in the dark. Attend."
    """)
}

const rules_of_warmth: List<Text> = [
  "Exactly one of the six is dead. It may be you.",
  "Each spoon goes through three or four hands, counting the first and the last, and never the same hand twice.",
  "A warm palm melts exactly one drop. The living are warm. The dead are cold, and melt nothing.",
  "Exactly one of you wears GLOVES throughout, and melts nothing. That person may be living or dead.",
  "Exactly one of you, never the one in gloves, cradles the TEACUP, once, just before taking a spoon. A dead hand is then warm for that one pass. To a living hand it makes no difference.",
]

// There's a row for each number that `Allowance` takes.
table in_words(questions: Allowance) -> Str {
  3 => "three"
  4 => "four"
  5 => "five"
  6 => "six"
  7 => "seven"
  8 => "eight"
  9 => "nine"
}

pub fn rules(questions_allowed: Allowance) -> List<Text> {
  rule_of_asking = "Everyone tells the truth. You may ask {in_words(questions_allowed)} questions, and three good ones are always enough to prove who is dead."
  var lines: List<Text> = [""]
  for at, rule in rules_of_warmth + [rule_of_asking] { lines.append(hanging("  {at + 1}. ", rule)) }
  lines
}

pub fn lamps_lit() -> List<Text> {
  paragraphs("""
    Darkness. Rain, a cup finding its saucer, something dripping on the cloth. Then a match. "Hands
    under the table, please," says Madame Lecoq, and with her tongs she stands the spoons in the
    toast rack. She knows where each began and ended, and how many hands it met.
    """)
}

pub fn how_to_read() -> List<Text> {
  paragraphs("""
    Cold counts the hands that melted nothing: the gloves, the dead, or both. What you remember
    yourself is already filled in, and each ? is one of the people in parentheses.
    """)
}

pub fn help() -> List<Text> {
  [
    "",
    "  ask fenn red     Did she have that spoon? From whom, and to whom?",
    "  ask fenn hands   Did she have the gloves, or the teacup, and when?",
    "  name fenn        Say who is dead, which ends the game. Or: name me",
    "  why fenn         Could she be dead? \"why\" alone lists who is cleared.",
    "  Free of charge:  why, look, notes, rules, hint, help, quit",
  ]
}

pub table correction(mistake: Misunderstanding) -> Str {
  :unknown      => "Madame Lecoq doesn't follow. Try \"ask fenn red\", \"ask fenn hands\", \"name fenn\" or \"help\"."
  :strange_word => "Madame Lecoq doesn't know one of those words, and won't spend your question on a guess. A guest and a topic are enough, as in \"ask fenn red\"."
  :ask_whom     => "Begin with the one whom you're asking, and name no other guest: Ashby, Crewe, Fenn, Lovell or Orme."
  :ask_what     => "Ask about one thing: red, yellow, green, blue, violet or hands."
  :name_whom    => "Name one person, and nothing more: Ashby, Crewe, Fenn, Lovell, Orme or me."
  :why_whom     => "Say \"why\" alone, or with one person, as in \"why fenn\" or \"why me\"."
}

pub fn hint(advice: Advice) -> Text {
  words = match advice {
    :name_them => "You have heard enough. Only one of you fits it all."
    :ask(question) => "In your place, I should ask {cast.about(question)}."
    :too_late => "It's too late to be sure of a proof. You will need some luck."
  }

  "Madame Lecoq lowers her voice. \"{words}\""
}

pub const out_of_time = "\"No more questions,\" says Madame Lecoq. \"A name, please.\""

pub const parting =
  "You make your excuses, and go out into the rain. It's hard to tell whether you feel it."
