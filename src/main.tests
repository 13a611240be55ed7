import server/scenarios { becomes_true, run_command, start_command }

fn with_game(scene: fn()) { scenarios.run(main, autostart: false, scene) }

test "a month has 28 days, and a seed repeats it" with scenarios {
  with_game(() => {
    month = run_command("--seed 6", input: "1\n\n".repeat(40))
    expect month.exit_code == 0 and month.stderr == ""
    expect month.stdout.count("--- Day ") == 28
    expect month.stdout.ends_with("use --seed 6\n")
    expect run_command("--seed 6", input: "1\r\n\r\n".repeat(28)) == month
  })
}

test "the end of the input is the same as quit" with scenarios {
  with_game(() => {
    expect run_command("--seed 6", input: "1") == run_command("--seed 6", input: "1\nquit\n\n2\n")
  })
}

test "the end of the input drops his check" with scenarios {
  with_game(() => {
    month = run_command("--seed 6", input: "1\n\n".repeat(4) + "1\nI'm so sorry for the lasagna\n")
    expect month.exit_code == 0 and month.stdout.ends_with("""
      "You're apologizing for the lasagna?"

      [yes or no]


      You slip out for some air. "That's fine!" Martin calls after you.

      To live this month again, use --seed 6

      """)
  })
}

test "a seed has to be a number" with scenarios {
  with_game(() => { expect run_command("--seed spoon").exit_code == 2 })
}

test "each line is answered as it's typed" with scenarios {
  with_game(() => {
    app = start_command("", has_terminal: true)
    expect becomes_true(1s, () => app.terminal_output().contains("Day 1 of 28"))
    app.type_text("1\n")
    expect becomes_true(1s, () => app.terminal_output().contains("Everything's fine"))
    app.type_text("quit\n")
    expect app.wait_for_exit(1s) == 0
  })
}

test "an outburst and the apologies after it reach the screen" with scenarios {
  with_game(() => {
    typed =
      "I won’t apologize for the umbrella\nI liked the lasagna. Sorry about the taxi\ny\ndiary\n"
    printed = run_command("--seed 6", input: "1\n\n".repeat(4) + "1\n" + typed).stdout
    expect printed.contains("""
      "It's fine," says Martin. "It's just that the spoon..." Something gives way.

      (tenderly) "You're halfway across a river with a spoon, someone's begging
      Jolene, and the numbers just keep going up."

      (voice rising) "It's always the last corner of the spoon, isn't it? The
      crispy bit. Just sitting there in the cold."

      (welling up) "Every spoon has a little wooden beak, if you think about it,
      and it sees everything."

      "So that's how I feel about the spoon." He looks as confused as you are.

      [ask NAME, sorry NAME, or Enter to sleep]


      "Sorry for what, exactly?" Martin waits. Nothing has been cleared.

      [ask NAME, sorry NAME, or Enter to sleep]


      "You're apologizing for the taxi?"

      [yes or no]


      "You're sorry about the taxi? Oh. I'd thought that was a nice thing you did
      on purpose." You watch him take it down from wherever he'd been keeping it.

      [Martin has gone to bed early. Press Enter to sleep.]


         1  taxi         (taken back)
         2  lasagna      You eat it standing up.
         3  umbrella     You leave it, and get soaked.
         4  bicycle      You run.
         5  spoon        You use it.
      """)
  })
}

test "the question in README.md's example clears the lasagna" with scenarios {
  with_game(() => {
    typed = "1\n\n".repeat(4) + "1\nask about the lasagna\n"
    expect run_command("--seed 6", input: typed).stdout.contains("""
      Martin lets out a breath that he seems to have been holding for days. "I
      thought about that corner all through a meeting. I shouldn't need a label
      for mine to mean mine."

      His shoulders come down an inch. That's the lasagna cleared away.

      [ask NAME, sorry NAME, or Enter to sleep]
      """)
  })
}
