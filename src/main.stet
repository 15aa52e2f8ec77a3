// swing: reads a league's rules and play records, and shows how a game swung.
import cli
import io
import json
import system
import ./chart
import ./games { Game }
import ./habits
import ./league { Rules, Side }
import ./odds { Odds }
import ./records
import ./sheets
import ./story { Step }
import ./tables

// Shows a team's chance of winning after every play, by its own league's habits and rules.
data Options {
  rules: cli.File,  // the league's rules, as JSON
  out: cli.File?,   // where to save the output, in place of printing it
  command: Command,
}

type Command =
  | games(records: Files)          // list the games in the play records
  | plays(records: Files, Choice)  // print a team's chance after every play of one game
  | chart(records: Files, Choice)  // draw that chance as an SVG chart

data Choice {
  game: Text,   // the game, as the records name it
  team: Text?,  // whose chance to show, if not the home team's
}

type Files = List<cli.File> where it.size > 0

Options is cli.Cli {
  rules as "-r --rules FILE", out as "-o --out FILE", command as "COMMAND"
}

Choice is cli.Cli { game as "-g --game ID", team as "-t --team NAME" }

// Something that the user named isn't what it has to be.
data BadInput { message: Text }

fn read_rules(file: cli.File) -> Rules {
  text = io.read_text(file.path())
  json.decode_strict<Rules>(text) catch e { fail BadInput { message: "{file.text()}: {e}" } }
}

fn read_season(named: [cli.File], rules: Rules) -> List<Game> {
  files = sheets.open_all(named, file => sheets.File.decode(file.text(), io.read(file.path())))
  records.read(files, rules)
}

// Learns from the whole season, and returns the chosen team's line in the chosen game.
fn follow(season: [Game], rules: Rules, choice: Choice) -> (Game, Side, List<Step>) {
  id = sheets.as_cell(choice.game)
  game = season.first_where(each_game => each_game.id == id)
    else fail BadInput { message: "there's no game `{id}`. `swing games` lists them" }
  side = game.teams.side_of(sheets.as_cell(choice.team else game.teams.home)) else fail BadInput {
    message: "--team must be {game.teams.away} or {game.teams.home} in this game",
  }

  (game, side, story.line(game, Odds(rules, habits.learn(season)), side))
}

fn run(options: Options) {
  files = match options.command {
    :games(named) | :plays(named, _) | :chart(named, _) => named
  }

  if options.out is some(out)
      and (files + [options.rules]).any(file => io.is_same_file(file.path(), out.path())) {
    fail BadInput { message: "--out is one of the inputs" }
  }

  rules = read_rules(options.rules)
  season = read_season(files, rules)
  output = match options.command {
    :games(_) => tables.of_games(season)
    :plays(_, choice) => {
      (game, side, steps) = follow(season, rules, choice)
      tables.of_steps(game, side, steps)
    }
    :chart(_, choice) => {
      (game, side, steps) = follow(season, rules, choice)
      chart.draw(game, side, steps, season)
    }
  }

  io.save_or_print(options.out?.path(), add => add(output))
}

// Prints the message on standard error, with any control characters escaped, and returns the code.
fn report(exit_code: u8, message: Str) -> u8 {
  io.report(exit_code, "swing: {system.unquoted_line(message)}")
}

fn main() -> u8 {
  options = cli.read<Options>("swing") catch e { return cli.report(e) }
  run(options) catch failure {
    return match failure {
      records.Unreadable(unreadable) => {
        for problem in unreadable.problems { _ = report(1, problem.text()) }
        1
      }
      BadInput(bad) => report(2, bad.message)
      io.Error(e) => report(2, "{e}")
    }
  }

  0
}
