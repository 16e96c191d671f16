// These tests run the real main on a simulated machine.
import server/scenarios { becomes_true, run_command, start_command }

fn on_machine(scene: fn()) { scenarios.run(main, autostart: false, scene) }

test "the rules come before the evidence, and the end of input ends the game" with scenarios {
  on_machine(() => {
    run = run_command("--supper 1")
    expect run.exit_code == 0 and run.stderr == ""
    expect run.stdout.starts_with("THE COLDEST HAND   (supper 1)\n")
    expect run.stdout.contains("Everyone tells the truth.")
    expect run.stdout.ends_with("[Press Enter to put out the lamps.]\n")
  })
}

test "without a number, each run has a new supper" with scenarios {
  on_machine(() => {
    titles = List.filled_by(3, _ => "{run_command("").stdout.cut('\n').0}")
    expect Set.of(titles).size == 3
  })
}

test "each line is answered as it arrives" with scenarios {
  on_machine(() => {
    game = start_command("--supper 1")
    for (typed, shown) in [
      ("", "Press Enter"),
      ("\n", "[4 questions"),
      ("fenn hands\n", "[3 questions"),
    ] {
      game.type_text(typed)
      expect becomes_true(1s, () => game.stdout().contains(shown))
    }

    game.type_text("name me\n")
    expect game.wait_for_exit(1s) == 0
    expect game.stdout().contains("hold out your palm")
  })
}

test "color is for terminals, unless it's asked for or refused" with scenarios {
  on_machine(() => {
    for (arguments, has_terminal, is_colored) in [
      ("--supper 1", false, false),
      ("--supper 1", true, true),
      ("--supper 1 --color always", false, true),
      ("--supper 1 --color off", true, false),
      ("NO_COLOR=1 --supper 1", true, false),
    ] {
      run = run_command(arguments, input: "\nquit\n", has_terminal: has_terminal)
      expect run.stdout.contains("\u{1b}[") == is_colored
    }
  })
}

test "bytes that aren't text are only a misunderstanding" with scenarios {
  on_machine(() => {
    run = run_command("--supper 1", input: ['\n', 0xff, 0, '\n'])
    expect run.exit_code == 0 and run.stdout.contains("doesn't follow")
  })
}

test "a bad option is refused" with scenarios {
  on_machine(() => {
    expect run_command(each("--supper soup", "--supper 99999999999999999999", "extra")).exit_code
      == 2
  })
}
