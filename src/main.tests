import server/scenarios { becomes_true, run_command, start_command }

fn with_game(scene: fn()) { scenarios.run(main, autostart: false, scene) }

test "a month has 28 days, and a seed repeats it" with scenarios {
  with_game(() => {
    month = run_command("--seed 6", input: "1\n\n".repeat(40))
    expect month.exit_code == 0 and month.stderr == ""
    expect month.stdout.count("--- Day ") == 28
    expect month.stdout.ends_with("use --seed 6\n")
    expect run_command("--seed 6", input: "1\r\n\r\n".repeat(28)) == month
  })
}

test "the end of the input is the same as quit" with scenarios {
  with_game(() => {
    expect run_command("--seed 6", input: "1") == run_command("--seed 6", input: "1\nquit\n\n2\n")
  })
}

test "a seed has to be a number" with scenarios {
  with_game(() => { expect run_command("--seed spoon").exit_code == 2 })
}

test "each line is answered as it's typed" with scenarios {
  with_game(() => {
    app = start_command("", has_terminal: true)
    expect becomes_true(1s, () => app.terminal_output().contains("Day 1 of 28"))
    app.type_text("1\n")
    expect becomes_true(1s, () => app.terminal_output().contains("Everything's fine"))
    app.type_text("quit\n")
    expect app.wait_for_exit(1s) == 0
  })
}
