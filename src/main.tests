// These tests run the real main on a simulated machine.
import server/scenarios { becomes_true, run_command, start_command }
import ./playing { between }

fn on_machine(scene: fn()) { scenarios.run(main, autostart: false, scene) }

test "the rules come before the evidence, and the end of input ends the game" with scenarios {
  on_machine(() => {
    run = run_command("--supper 1")
    expect run.exit_code == 0 and run.stderr == ""
    expect run.stdout.starts_with("THE COLDEST HAND   (supper 1)\n")
    expect run.stdout.contains("Everyone tells the truth.")
    expect run.stdout.ends_with("[Press Enter to put out the lamps.]\n")
  })
}

test "without a number, each run has a new supper" with scenarios {
  on_machine(() => {
    titles = List.filled_by(3, _ => "{run_command("").stdout.cut('\n').0}")
    expect Set.of(titles).size == 3
  })
}

test "each line is answered as it arrives" with scenarios {
  on_machine(() => {
    game = start_command("--supper 1")
    for (typed, shown) in [
      ("", "Press Enter"),
      ("\n", "[4 questions"),
      ("fenn hands\n", "[3 questions"),
    ] {
      game.type_text(typed)
      expect becomes_true(1s, () => game.stdout().contains(shown))
    }

    game.type_text("name me\n")
    expect game.wait_for_exit(1s) == 0
    expect game.stdout().contains("hold out your palm")
  })
}

test "lines may end in CR LF, and the last needs no ending" with scenarios {
  on_machine(() => {
    run = run_command("--supper -7", input: "\r\nask orme hands\r\nname me")
    expect run.exit_code == 0 and run.stdout.contains("  Gloves: Orme\n")
    expect run.stdout.contains("WRONG. It was Mr Orme. The evidence had already cleared you.")
    expect run == run_command("--supper -7", input: "\nask orme hands\nname me\n")
  })
}

test "after quit, nothing more is answered" with scenarios {
  on_machine(() => {
    run = run_command("--supper 5", input: "quit\nask fenn red\n")
    expect run.exit_code == 0 and run.stdout.ends_with("""
      [Press Enter to put out the lamps.]

      You make your excuses, and go out into the rain. It's hard to tell whether
      you feel it.

      """)
  })
}

test "color is for terminals, unless it's asked for or refused" with scenarios {
  on_machine(() => {
    for (arguments, has_terminal, is_colored) in [
      ("--supper 1", false, false),
      ("--supper 1", true, true),
      ("--supper 1 --color always", false, true),
      ("--supper 1 --color off", true, false),
      ("NO_COLOR=1 --supper 1", true, false),
    ] {
      run = run_command(arguments, input: "\nquit\n", has_terminal: has_terminal)
      expect run.stdout.contains("\u{1b}[") == is_colored
    }
  })
}

test "in color, an ending has a colored palm and the same words" with scenarios {
  on_machine(() => {
    colored = run_command("--supper 5 --color always", input: "\nname ashby\n").stdout
    plain = run_command("--supper 5 --color off", input: "\nname ashby\n").stdout
    expect between(colored, "lays the last spoon in it.", "A minute").contains("\u{1b}[34;40m")
    expect plain.contains("A LUCKY GUESS. It was Mrs Ashby,")
    expect colored.cut_text("A minute goes by").1 == plain.cut_text("A minute goes by").1
  })
}

test "bytes that aren't text are only a misunderstanding" with scenarios {
  on_machine(() => {
    run = run_command("--supper 1", input: ['\n', 0xff, 0, '\n'])
    expect run.exit_code == 0 and run.stdout.contains("doesn't follow")
  })
}

test "a bad option is refused" with scenarios {
  on_machine(() => {
    expect run_command(each("--supper soup", "--supper 99999999999999999999", "extra")).exit_code
      == 2
  })
}

test "the host names the allowance, and the prompt starts from it" with scenarios {
  on_machine(() => {
    for (arguments, words, number) in [
      ("--supper 1", "four", 4),
      ("--supper 1 --questions 6", "six", 6),
      ("--questions 3 --color off --supper 1", "three", 3),
      ("--color always --questions 9", "nine", 9),
    ] {
      run = run_command(arguments, input: "\nrules\n")
      expect run.exit_code == 0 and run.stdout.count("You may ask {words} questions,") == 2
      expect run.stdout.ends_with("[{number} questions left. Ask, or name the dead.]\n")
    }
  })
}

test "asking for four questions changes nothing" with scenarios {
  on_machine(() => {
    input = "\nrules\nask orme hands\nhint\nname orme\n"
    expect run_command("--supper 10 --questions 4", input: input)
      == run_command("--supper 10", input: input)
  })
}

test "a bad number of questions is refused by name, before anything is printed" with scenarios {
  on_machine(() => {
    value = each("10", "many", "0", "-4", "4.5", "99999999999999999999", "")
    run = run_command("--supper 12 --questions {value}", input: "\nname me\n")
    expect run.exit_code == 2 and run.stdout == "" and run.stderr.contains("--questions")
  })
}

test "one or two questions are refused, since a proof would take luck" with scenarios {
  on_machine(() => {
    run = run_command("--supper 12 --questions {each(1, 2)}", input: "\nname me\n")
    expect run.exit_code == 2 and run.stdout == ""
    expect run.stderr.contains("--questions: must be from 3 to 9, as a proof can take three")
  })
}

test "--help and the refusal both give the range that --questions takes" with scenarios {
  on_machine(() => {
    allowed =
      List.filled_by(100, number => number).filter(number => Allowance.of(number) is not none)
    range = "from {allowed[0]} to {allowed[allowed.size - 1]}"
    run = run_command("--help")
    expect run.exit_code == 0 and between(run.stdout, "--questions N", "\n").contains("{range} ")
    expect run_command("--questions 0").stderr.contains("{range},")
  })
}

const readme: Str = embed "../README.md"

test "the game in README.md runs as it's shown" with scenarios {
  on_machine(() => {
    example = between(readme, "```\n$ tmp/main ", "```").lines()
    typed = example.filter_map(line => line.strip_prefix(">")).map(line => "{line.trim()}\n")
    run = run_command(example[0], input: typed.join(""))
    expect run.exit_code == 0 and example.any(line => line.starts_with("PROVED."))

    var unseen = run.stdout.lines()
    for shown in example[1..].filter(line => line != "..." and not line.starts_with(">")) {
      at = unseen.find(shown) else panic("the game doesn't go on to print: {shown}")
      unseen.remove_range(0, at + 1)
    }
  })
}
