// These tests run the real main on a simulated machine.
import server/scenarios { run_command, start_command }

fn with_game(scene: fn()) { scenarios.run(main, autostart: false, scene) }

// Returns what season 7 prints for this input.
fn transcript(input: [u8]) -> Text {
  result = run_command("--seed 7", input: input)
  expect result.exit_code == 0 and result.stderr == ""
  result.stdout
}

fn ending(transcript: Str) -> Str {
  transcript.cut_text("=== The season closes").1 else panic("the season didn't close")
}

const tour = "a 8 g\nb 6 q\nc 12 g\nd 9 g\ne 5 q\nf 12 g\n".repeat(2)

test "a season lasts twelve weeks, and closes with everyone's takings" with scenarios {
  with_game(() => {
    printed = transcript(tour + "a 1 q\n")
    expect printed.count("=== Week ") == 12 and printed.contains("=== Week 12 of 12 ===")
    expect ending(printed).starts_with(" after 12 weeks")
    for name in ["You", "Doctor Fox", "Widow Clove", "Hasty Hob"] {
      expect ending(printed).contains("\n{name} ")
    }
  })
}

test "quitting, or the end of the input, closes the season early" with scenarios {
  with_game(() => {
    expect ending(transcript("a 8 g\nquit\nb 6 q\n")).starts_with(" after 1 week ")
    expect transcript("a 8 g\nquit\n") == transcript("a 8 g")
    expect ending(transcript("")).contains("It's a tie: You, Fox, Clove, Hob.")
  })
}

test "mistakes, help and looking around cost nothing" with scenarios {
  with_game(() => {
    fumbles = concat(["london 8 g\na -1 g\na 8\nhelp\nlook\n\n", [0xff, '\n']])
    printed = transcript(concat([fumbles, tour]))
    expect printed.contains("\"london\" isn't a town, a price or a style.\n")
    expect printed.contains("Will you work quickly or gently?\n")
    expect ending(printed) == ending(transcript(tour))
  })
}

test "every line fits in 80 columns" with scenarios {
  with_game(() => {
    for line in transcript("help\n" + tour).lines() { expect line.char_count() <= 80 }
  })
}

test "each question is printed before its answer is read" with scenarios {
  with_game(() => {
    game = start_command("")
    expect scenarios.becomes_true(1s, () => game.stdout().ends_with(screens.prompt + "\n"))
    game.type_text("a 8 g\n")
    expect scenarios.becomes_true(1s, () => game.stdout().count(screens.prompt) == 2)
    game.type_text("quit\n")
    expect game.wait_for_exit(1s) == 0
  })
}

test "a bad seed is refused" with scenarios {
  with_game(() => { expect run_command("--seed soon").exit_code == 2 })
}
