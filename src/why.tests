// What `why` prints, with a person and alone.
import ./playing { play, screen_after, supper }

test "there's a line for each possible wearer, until one owns up to the gloves" {
  var session = supper(12)
  expect screen_after(edit session, "why fenn") == """
    Suppose Dr Fenn were dead.
      Gloves on Ashby: yellow lost too few drops.
      Gloves on Crewe: needs the teacup before both red and violet.
      Gloves on Fenn: red lost too many drops.
      Gloves on Lovell: fits, with the teacup before red.
      Gloves on Orme: red lost too many drops.
    The evidence doesn't clear Dr Fenn.
    """

  expect screen_after(edit session, "why me") == """
    Suppose you were dead.
      Gloves on Ashby: green lost too few drops.
      Gloves on Crewe: yellow lost too many drops.
      Gloves on Fenn: red lost too many drops.
      Gloves on Lovell: yellow lost too many drops.
      Gloves on Orme: red lost too many drops.
    The evidence clears you.
    """

  play(edit session, ["ask ashby hands", "ask crewe hands"])
  expect screen_after(edit session, "Why not Dr Fenn?") == """
    Suppose Dr Fenn were dead.
      Gloves on Crewe: needs the teacup before both red and violet.
    The evidence clears Dr Fenn.
    """
}

test "the dead may wear the gloves, or need the teacup for a different spoon with each wearer" {
  var session = supper(3)
  expect screen_after(edit session, "why lovell") == """
    Suppose Miss Lovell were dead.
      Gloves on Ashby: violet lost too many drops.
      Gloves on Crewe: violet lost too many drops.
      Gloves on Fenn: fits, with the teacup before yellow.
      Gloves on Lovell: fits.
      Gloves on Orme: fits, with the teacup before blue.
    The evidence doesn't clear Miss Lovell.
    """
}

test "once the teacup's holder is known, nobody else can have been warmed by it" {
  var session = supper(115)
  expect screen_after(edit session, "why me") == """
    Suppose you were dead.
      Gloves on Ashby: fits, with the teacup before yellow.
      Gloves on Crewe: yellow lost too few drops.
      Gloves on Fenn: yellow lost too few drops.
      Gloves on Lovell: yellow lost too few drops.
      Gloves on Orme: fits, with the teacup before yellow.
    The evidence doesn't clear you.
    """

  expect screen_after(edit session, "why ashby") == """
    Suppose Mrs Ashby were dead.
      Gloves on Ashby: blue lost too few drops.
      Gloves on Crewe: red lost too many drops.
      Gloves on Fenn: violet lost too many drops.
      Gloves on Lovell: fits.
      Gloves on Orme: yellow lost too many drops.
    The evidence doesn't clear Mrs Ashby.
    """
}

test "a player in gloves is the only possible wearer" {
  var session = supper(10)
  expect screen_after(edit session, "why me") == """
    Suppose you were dead.
      Gloves on you: yellow lost too few drops.
    The evidence clears you.
    """

  expect screen_after(edit session, "why orme") == """
    Suppose Mr Orme were dead.
      Gloves on you: fits, with the teacup before red.
    The evidence doesn't clear Mr Orme.
    """

  play(edit session, ["ask orme hands"])
  expect screen_after(edit session, "why orme") == """
    Suppose Mr Orme were dead.
      Gloves on you: fits, with the teacup before red.
    The evidence doesn't clear Mr Orme.
    """

  expect screen_after(edit session, "why the captain") == """
    Suppose Captain Crewe were dead.
      Gloves on you: violet lost too many drops.
    The evidence clears Captain Crewe.
    """
}

test "every spoon may add up, and yet leave nobody to have had the teacup" {
  var session = supper(113)
  play(edit session, ["ask ashby hands", "ask crewe hands", "ask fenn hands"])
  expect screen_after(edit session, "why lovell") == """
    Suppose Miss Lovell were dead.
      Gloves on Lovell: red lost too few drops.
      Gloves on Orme: nobody could have had the teacup.
    The evidence clears Miss Lovell.
    """

  expect screen_after(edit session, "why orme") == """
    Suppose Mr Orme were dead.
      Gloves on Lovell: nobody could have had the teacup.
      Gloves on Orme: red lost too few drops.
    The evidence clears Mr Orme.
    """

  // This is the last question.
  play(edit session, ["ask lovell hands"])
  expect screen_after(edit session, "why orme") == """
    Suppose Mr Orme were dead.
      Gloves on Lovell: nobody could have had the teacup.
    The evidence clears Mr Orme.
    """
}

test "why alone numbers only the answers that cost a question, and leaves out empty rows" {
  var session = supper(12)
  expect screen_after(edit session, "why") == """
      Cleared from the start: you
      Not cleared: Ashby, Crewe, Fenn, Lovell, Orme
    """

  play(edit session, ["ask ashby hands", "ask ashby hands", "ask me red"])
  play(edit session, ["ask crewe hands", "ask ashby red"])
  expect screen_after(edit session, "why") == """
      Cleared from the start: you
      Cleared by answer 2: Crewe, Fenn, Orme
      Cleared by answer 3: Lovell
      Not cleared: Ashby
    """
}

test "nobody need be cleared from the start" {
  var session = supper(115)
  expect screen_after(edit session, "why") == """
      Not cleared: you, Ashby, Crewe, Fenn, Lovell, Orme
    """
}

test "the first answer is answer 1" {
  var session = supper(10)
  play(edit session, ["ask orme hands"])
  expect screen_after(edit session, "why") == """
      Cleared from the start: you
      Cleared by answer 1: Ashby, Crewe, Fenn
      Not cleared: Lovell, Orme
    """
}

test "why alone works with no questions left" {
  var session = supper(113)
  play(edit session, ["ashby hands", "crewe hands", "fenn hands", "lovell hands"])
  expect screen_after(edit session, "why") == """
      Cleared from the start: you
      Cleared by answer 2: Crewe
      Cleared by answer 3: Lovell, Orme
      Not cleared: Ashby, Fenn
    """
}
