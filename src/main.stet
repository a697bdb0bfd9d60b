// barbers [--seed N]
//
// Plays one season, a line at a time. Only this module uses ports.
import cli
import io
import ./commands { Turn }
import ./gossip
import ./help
import ./screens
import ./season { Season }

// A contest of routes and prices among traveling tooth pullers.
data Options {
  seed: Int?,  // play the season with this number again
}

Options is cli.Cli { seed as "--seed N" }

// Asks until the player gives a plan. Returns none if they quit, or the input ends.
fn ask_for_plan(edit input: io.Reader, board: Str, weeks_left: Size) -> Turn? {
  // A mistake is never taken for a plan, or for a wish to stop.
  claim if succeeds {
    match result {
      some(turn) => last commands.parse returned :play(typed) and typed == turn
      none => last commands.parse returned :quit or last io.Reader.read_line returned none
    }
  }

  // Nor does one end the game: only input that can't be read does that.
  claim if fails { io.Reader.read_line failed _ }

  // Each line is parsed as it was typed, and none is skipped.
  claim before commands.parse(text, _) {
    last io.Reader.read_line returned some(line) and text == line.utf8_lossy()
  }

  claim before io.Reader.read_line(_, _) {
    io.Reader.read_line.calls.size == commands.parse.calls.size
  }

  // A bill is only taken if there's a week for it to name.
  claim if succeeds and result is some(turn) { turn.promised_town is none or weeks_left > 0 }

  Console.print(board)
  loop {
    Console.print(screens.prompt)
    line = try input.read_line()
    command = commands.parse(line.utf8_lossy(), weeks_left) catch mistake {
      Console.print(mistake.advice())
      continue
    }

    match command {
      :play(turn) => return turn
      :look => Console.print(board)
      :help => Console.print(help.text())
      :quit => return none
    }
  }
}

fn play(seed: Int) {
  // A week is only played on the plan and bill that were just read, and no plan is played twice.
  claim before Season.play_week(_, plan, promised) {
    last ask_for_plan returned some(typed)
      and typed.plan == plan
      and typed.promised_town == promised
  }

  claim before Season.play_week(_, _, _) {
    Season.play_week.calls.size + 1 == ask_for_plan.calls.size
  }

  // No bill is posted in the last week.
  claim before Season.play_week(current, _, promised) {
    promised is none or current.weeks_played < 11
  }

  // The season is never begun again or wound back, which would undo its pulls and its takings.
  claim before Season.play_week(current, _, _) {
    current.weeks_played == Season.play_week.calls.size
  }

  claim before screens.closing(closed) { closed.weeks_played == Season.play_week.calls.size }

  // The season only closes early if the player stops, or the input can't be read.
  claim if fails { ask_for_plan failed _ }
  claim if succeeds {
    last Season.is_over returned true or last ask_for_plan returned none
  }

  var season = Season.new(seed), input = io.stdin()
  Console.print(screens.welcome(seed))
  while not season.is_over() {
    news = season.news()
    turn = ask_for_plan(edit input, screens.board(news), news.weeks_left) else break
    report = season.play_week(turn.plan, turn.promised_town)
    Console.print(screens.week(report, season))
    Console.print("\n" + gossip.lines(news, report).join("\n"))
  }

  Console.print(screens.closing(season))
}

fn main() -> u8 {
  options = cli.read<Options>("barbers") catch e { return cli.report(e) }
  play(options.seed else Random.below(1_000_000)) catch e { return io.report(1, "barbers: {e}") }
  0
}
