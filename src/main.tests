// These tests run the real main on a simulated machine.
import unicode
import server/scenarios { run_command, start_command }
import ./offers { Plan, Style }
import ./towns { Town }

fn with_game(scene: fn()) { scenarios.run(main, autostart: false, scene) }

// Returns what season 7 prints for this input.
fn transcript(input: [u8]) -> Text {
  result = run_command("--seed 7", input: input)
  expect result.exit_code == 0 and result.stderr == ""
  result.stdout
}

fn ending(transcript: Str) -> Str {
  transcript.cut_text("=== The season closes").1 else panic("the season didn't close")
}

const tour = "a 8 g\nb 6 q\nc 12 g\nd 9 g\ne 5 q\nf 12 g\n".repeat(2)

test "a season lasts twelve weeks, and closes with everyone's takings" with scenarios {
  with_game(() => {
    printed = transcript(tour + "a 1 q\n")
    expect printed.count("=== Week ") == 12 and printed.contains("=== Week 12 of 12 ===")
    expect ending(printed).starts_with(" after 12 weeks")
    for name in ["You", "Doctor Fox", "Widow Clove", "Hasty Hob"] {
      expect ending(printed).contains("\n{name} ")
    }
  })
}

test "quitting, or the end of the input, closes the season early" with scenarios {
  with_game(() => {
    expect ending(transcript("a 8 g\nquit\nb 6 q\n")).starts_with(" after 1 week ")
    expect transcript("a 8 g\nquit\n") == transcript("a 8 g")
    expect ending(transcript("")).contains("It's a tie: You, Fox, Clove, Hob.")
  })
}

test "mistakes, help and looking around cost nothing" with scenarios {
  with_game(() => {
    fumbles = concat(["london 8 g\na -1 g\na 8\nhelp\nlook\n\n", [0xff, '\n']])
    printed = transcript(concat([fumbles, tour]))
    expect printed.contains("\"london\" isn't a town, a price or a style.\n")
    expect printed.contains("Will you work quickly or gently?\n")
    expect ending(printed) == ending(transcript(tour))
  })
}

// Lines that aren't plans, and the answer to each.
table Slip   | typed: Str            | answer: Str {
  no_style   | "a 8"                 | "Will you work quickly or gently?"
  no_town    | "8 g"                 | "Your plan needs a town."
  no_price   | "a g"                 | "Your plan needs a price."
  two_prices | "a 8 9 g"             | "Your plan has room for only one price."
  bad_price  | "a 1o g"              | "A price is a whole number of pence, such as 8 or 8d."
  misspelled | "a 8 gentel"          | "\"gentel\" isn't a town, a price or a style."
  late_quit  | "a 8 quit"            | "\"quit\" isn't a town, a price or a style."
  bare_then  | "a 8 g then"          | "Name next week's town after \"then\"."
  two_bills  | "a 8 g then b then c" | "Your plan has room for only one bill."
  two_tonics | "a 8 g tonic tonic"   | "Your plan has room for only one tonic."
  stray_d    | "8 d g"               | "Did you mean Dentdale? Type \"dent\" for the town, or join the d to the price."
  stray_a    | "f 8 g then a tonic"  | "Did you mean Acheford? Type \"ach\" for the town, or just \"tonic\" for the tonic."
}

type Price = Int where 0 <= it <= 20

type Line =
  | plan(Town, Price, Style, sells_tonic: Bool, promised_town: Town?)
  | slip(Slip)
  | look
  | help

type Lines = List<Line> where it.size <= 12

test "each line gets its own answer, and only a plan moves the season on" (seed: Int, lines: Lines)
    with scenarios {
  set_time_limit(120s)
  var season = Season.new(seed), input = ""
  var answers: List<Text> = [screens.welcome(seed), screens.board(season.news()), screens.prompt]
  for line in lines {
    news = season.news()
    match line {
      :plan(town, price, style, sells_tonic, promised_town) => {
        input.add("{town.name} {price} {style.name}")
        if sells_tonic { input.add(" tonic") }
        input.add(if promised_town is some(next) { " then {next.name}\n" } else { "\n" })
        if promised_town is not none and season.weeks_played == 11 {
          answers += ["There's no market after this one.", screens.prompt]
          continue
        }

        report = season.play_week(Plan { town, price, style, sells_tonic }, promised_town)
        answers += [screens.week(report, season), ""] + gossip.lines(news, report)
        if season.is_over() { break }
        answers.push(screens.board(season.news()))
      }
      :slip(slip) => {
        input.add("{slip.typed}\n")
        answers.push(slip.answer)
      }
      :look => {
        input.add("\n")
        answers.push(screens.board(news))
      }
      :help => {
        input.add("help\n")
        answers.push(help.text())
      }
    }

    answers.push(screens.prompt)
  }

  answers.push(screens.closing(season))
  with_game(() => {
    expect run_command("--seed {seed}", input: input).stdout == answers.join("\n") + "\n"
  })
}

// A session is a command and then what it prints, with what's typed after "> ".
data Session { args: Text, typed: Text, printed: Text }

fn read_session(text: Str, program: Str) -> Session {
  lines = text.lines()
  Session {
    args: lines[0].trim_prefix("$ {program} "),
    typed: lines.filter_map(line => line.strip_prefix("> ")).join("\n"),
    printed: lines[1..].filter(line => not line.starts_with("> ")).join("\n") + "\n",
  }
}

const sessions = embed "sessions/"

test "each sample session is played just as it's written" with scenarios {
  text = sessions[each(0..sessions.size)].1.utf8() else panic("a session is text")
  session = read_session(text, "barbers")
  input = session.typed + each("\n", "")  // The last line counts even if it isn't ended.
  with_game(() => {
    result = run_command(session.args, input: input)
    expect result.exit_code == 0 and result.stderr == ""
    expect result.stdout == session.printed
  })
}

const readme: [u8] = embed "../README.md"

test "a season begins just as the README's example shows" with scenarios {
  page = readme.utf8() else panic("the README is text")
  example = page.cut_text("```console\n").1 else panic("the README has an example")
  session = read_session(example.cut_text("```").0, "tmp/main")
  with_game(() => {
    expect run_command(session.args, input: session.typed).stdout.starts_with(session.printed)
  })
}

test "a new season prints the number that repeats it" with scenarios {
  with_game(() => {
    printed = run_command("", input: tour).stdout
    seed = printed.trim_prefix("BARBERS ON MARKET DAY (season ").cut(')').0
    expect run_command("--seed {seed}", input: tour).stdout == printed
    expect run_command("", input: tour).stdout != printed
  })
}

test "a bad seed is refused" with scenarios {
  with_game(() => {
    result = run_command("--seed soon")
    expect result.exit_code == 2 and result.stdout == "" and result.stderr.contains("seed")
  })
}

test "every line fits in 80 columns" with scenarios {
  plans = each(tour, "a 8 g then b\n".repeat(12), "a 8 q tonic\n".repeat(12))
  with_game(() => {
    for line in transcript("help\n" + plans).lines() { expect line.char_count() <= 80 }
  })
}

test "a long word or price doesn't push a line past 80 columns" with scenarios {
  typed = each("x".repeat(200), "歯".repeat(30), "\u{1b}[A".repeat(20), "b {Int.max_value()} g")
  with_game(() => {
    for line in transcript(typed).lines() { expect unicode.display_width(line) <= 80 }
  })
}

test "each question is printed before its answer is read" with scenarios {
  with_game(() => {
    game = start_command("")
    expect scenarios.becomes_true(1s, () => game.stdout().ends_with(screens.prompt + "\n"))
    game.type_text("a 8 g\n")
    expect scenarios.becomes_true(1s, () => game.stdout().count(screens.prompt) == 2)
    game.type_text("quit\n")
    expect game.wait_for_exit(1s) == 0
  })
}
