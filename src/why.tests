// Numbered suppers, played line by line.
import ./playing { play, screen_after, supper, supper_before_dark }

test "there's a line for each possible wearer, until one owns up to the gloves" {
  var session = supper(12)
  expect screen_after(edit session, "why fenn") == """
    Suppose Dr Fenn were dead.
      Gloves on Ashby: yellow lost too few drops.
      Gloves on Crewe: needs the teacup before both red and violet.
      Gloves on Fenn: red lost too many drops.
      Gloves on Lovell: fits, with the teacup before red.
      Gloves on Orme: red lost too many drops.
    The evidence doesn't clear Dr Fenn.
    """

  expect screen_after(edit session, "why me") == """
    Suppose you were dead.
      Gloves on Ashby: green lost too few drops.
      Gloves on Crewe: yellow lost too many drops.
      Gloves on Fenn: red lost too many drops.
      Gloves on Lovell: yellow lost too many drops.
      Gloves on Orme: red lost too many drops.
    The evidence clears you.
    """

  play(edit session, ["ask ashby hands", "ask crewe hands"])
  expect screen_after(edit session, "Why not Dr Fenn?") == """
    Suppose Dr Fenn were dead.
      Gloves on Crewe: needs the teacup before both red and violet.
    The evidence clears Dr Fenn.
    """
}

test "the dead may wear the gloves, or need the teacup for a different spoon with each wearer" {
  var session = supper(3)
  expect screen_after(edit session, "why lovell") == """
    Suppose Miss Lovell were dead.
      Gloves on Ashby: violet lost too many drops.
      Gloves on Crewe: violet lost too many drops.
      Gloves on Fenn: fits, with the teacup before yellow.
      Gloves on Lovell: fits.
      Gloves on Orme: fits, with the teacup before blue.
    The evidence doesn't clear Miss Lovell.
    """
}

test "once the teacup's holder is known, nobody else can have been warmed by it" {
  var session = supper(115)
  expect screen_after(edit session, "why me") == """
    Suppose you were dead.
      Gloves on Ashby: fits, with the teacup before yellow.
      Gloves on Crewe: yellow lost too few drops.
      Gloves on Fenn: yellow lost too few drops.
      Gloves on Lovell: yellow lost too few drops.
      Gloves on Orme: fits, with the teacup before yellow.
    The evidence doesn't clear you.
    """

  expect screen_after(edit session, "why ashby") == """
    Suppose Mrs Ashby were dead.
      Gloves on Ashby: blue lost too few drops.
      Gloves on Crewe: red lost too many drops.
      Gloves on Fenn: violet lost too many drops.
      Gloves on Lovell: fits.
      Gloves on Orme: yellow lost too many drops.
    The evidence doesn't clear Mrs Ashby.
    """
}

test "a player in gloves is the only possible wearer" {
  var session = supper(10)
  expect screen_after(edit session, "why me") == """
    Suppose you were dead.
      Gloves on you: yellow lost too few drops.
    The evidence clears you.
    """

  expect screen_after(edit session, "why orme") == """
    Suppose Mr Orme were dead.
      Gloves on you: fits, with the teacup before red.
    The evidence doesn't clear Mr Orme.
    """

  play(edit session, ["ask orme hands"])
  expect screen_after(edit session, "why orme") == """
    Suppose Mr Orme were dead.
      Gloves on you: fits, with the teacup before red.
    The evidence doesn't clear Mr Orme.
    """

  expect screen_after(edit session, "why the captain") == """
    Suppose Captain Crewe were dead.
      Gloves on you: violet lost too many drops.
    The evidence clears Captain Crewe.
    """
}

test "every spoon may add up, and yet leave nobody to have had the teacup" {
  var session = supper(113)
  play(edit session, ["ask ashby hands", "ask crewe hands", "ask fenn hands"])
  expect screen_after(edit session, "why lovell") == """
    Suppose Miss Lovell were dead.
      Gloves on Lovell: red lost too few drops.
      Gloves on Orme: nobody could have had the teacup.
    The evidence clears Miss Lovell.
    """

  expect screen_after(edit session, "why orme") == """
    Suppose Mr Orme were dead.
      Gloves on Lovell: nobody could have had the teacup.
      Gloves on Orme: red lost too few drops.
    The evidence clears Mr Orme.
    """

  // This is the last question.
  play(edit session, ["ask lovell hands"])
  expect screen_after(edit session, "why orme") == """
    Suppose Mr Orme were dead.
      Gloves on Lovell: nobody could have had the teacup.
    The evidence clears Mr Orme.
    """
}

test "why alone numbers only the answers that cost a question, and leaves out empty rows" {
  var session = supper(12)
  expect screen_after(edit session, "why") == """
      Cleared from the start: you
      Not cleared: Ashby, Crewe, Fenn, Lovell, Orme
    """

  play(edit session, ["ask ashby hands", "ask ashby hands", "ask me red"])
  play(edit session, ["ask crewe hands", "ask ashby red"])
  expect screen_after(edit session, "why") == """
      Cleared from the start: you
      Cleared by answer 2: Crewe, Fenn, Orme
      Cleared by answer 3: Lovell
      Not cleared: Ashby
    """
}

test "nobody need be cleared from the start" {
  var session = supper(115)
  expect screen_after(edit session, "why") == """
      Not cleared: you, Ashby, Crewe, Fenn, Lovell, Orme
    """
}

test "the first answer is answer 1" {
  var session = supper(10)
  play(edit session, ["ask orme hands"])
  expect screen_after(edit session, "why") == """
      Cleared from the start: you
      Cleared by answer 1: Ashby, Crewe, Fenn
      Not cleared: Lovell, Orme
    """
}

test "why alone works with no questions left" {
  var session = supper(113)
  play(edit session, ["ashby hands", "crewe hands", "fenn hands", "lovell hands"])
  expect screen_after(edit session, "why") == """
      Cleared from the start: you
      Cleared by answer 2: Crewe
      Cleared by answer 3: Lovell, Orme
      Not cleared: Ashby, Fenn
    """
}

test "help lists why" {
  var session = supper(12)
  expect screen_after(edit session, "help") == """
      ask fenn red     Did she have that spoon? From whom, and to whom?
      ask fenn hands   Did she have the gloves, or the teacup, and when?
      name fenn        Say who is dead, which ends the game. Or: name me
      why fenn         Could she be dead? "why" alone lists who is cleared.
      Free of charge:  why, look, notes, rules, hint, help, quit

    Cold counts the hands that melted nothing: the gloves, the dead, or both.
    What you remember yourself is already filled in, and each ? is one of the
    people in parentheses.
    """
}

// The part of an ending that follows the table of what happened.
fn from_the_key(ending: Str) -> Str {
  ending[(ending.find_bytes("  (gloved") else panic("no key"))..]
}

test "a wrong name is explained, even if the evidence allowed it" {
  var session = supper(115)
  expect from_the_key(screen_after(edit session, "name fenn")) == """
      (gloved)   *dead*   ~dead, but warm from the teacup~
      Teacup: you, just before yellow

    Suppose Dr Fenn were dead.
      Gloves on Ashby: violet lost too many drops.
      Gloves on Crewe: yellow lost too few drops.
      Gloves on Fenn: yellow lost too few drops.
      Gloves on Lovell: yellow lost too few drops.
      Gloves on Orme: fits.
    The evidence doesn't clear Dr Fenn.

    You could have proved it by asking Mrs Ashby about the green spoon, then Mrs
    Ashby about hands, then Miss Lovell about hands.
    """
}

test "a wrong name is explained by all that had been heard" {
  var session = supper(113)
  play(edit session, ["ashby hands", "crewe hands", "fenn hands", "lovell hands"])
  expect from_the_key(screen_after(edit session, "name orme")) == """
      (gloved)   *dead*
      Teacup: Orme, just before violet

    Suppose Mr Orme were dead.
      Gloves on Lovell: nobody could have had the teacup.
    The evidence clears Mr Orme.

    You could have proved it by asking Captain Crewe about the red spoon, then
    Mrs Ashby about the green spoon, then Mrs Ashby about hands.
    """
}

test "a lucky guess is shown the first other person who wasn't cleared" {
  var session = supper(3)
  play(edit session, ["ask ashby green"])
  expect from_the_key(screen_after(edit session, "name lovell")) == """
      (gloved, and dead as well)
      Teacup: Fenn, just before green

    Suppose Mrs Ashby were dead.
      Gloves on Ashby: green lost too few drops.
      Gloves on Crewe: violet lost too many drops.
      Gloves on Fenn: fits, with the teacup before violet.
      Gloves on Lovell: needs the teacup before both blue and violet.
      Gloves on Orme: needs the teacup before both blue and violet.
    The evidence doesn't clear Mrs Ashby.

    You could have proved it by asking Mrs Ashby about the violet spoon, then Dr
    Fenn about hands.
    """
}

fn proved_after(lines: [Str]) -> Text {
  var session = supper_before_dark(12)
  play(edit session, lines)
  play(edit session, ["ask ashby why she wore gloves", "ask crewe hands", "ask ashby red"])
  from_the_key(screen_after(edit session, "name ashby"))
}

test "a proof is unaided despite the first line, a refused line or a look at the notes" {
  first = each("", "why", "why fenn", "hint")
  expect proved_after([first, "why fen", "why not", "hint me", "help", "look", "notes", "rules"])
    == """
        (gloved)   *dead*
        Teacup: Lovell, just before green

      You needed no help from Madame Lecoq.
      """
}

test "a hint or a why that's answered counts as help" {
  expect proved_after(["", each("hint", "why", "why fenn", "why not me")])
    == "  (gloved)   *dead*\n  Teacup: Lovell, just before green"
}
