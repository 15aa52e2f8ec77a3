// Plain-text tables for the terminal.
import printf
import unicode
import ./games { Game }
import ./league { Side }
import ./plays
import ./story { Step }
import ./winner

pub fn of_games(season: [Game]) -> Text {
  var rows: List<List<Text>> = [["Game", "Teams", "Final score", "Ending"]]
  for game in season {
    teams = "{game.teams.away} at {game.teams.home}"
    rows.push([game.id, teams, game.final_score(), game.how_it_ended()])
  }

  unicode.format_table(rows, [])
}

// Returns the cells that say what happened, and the outs and bases after it.
fn cause_cells(step: Step) -> List<Text> {
  match step.cause {
    :play(play) => {
      outs = play.before.diamond.outs + play.move.outs
      [play.kind.label(), "{outs}", plays.bases_text(play.move.bases)]
    }
    :continued => ["(play goes on)", "", ""]
    :announced(_) => ["(last inning)", "", ""]
    :called => ["(game called)", "", ""]
  }
}

pub fn of_steps(game: Game, side: Side, steps: [Step]) -> Text {
  teams = game.teams
  var rows: List<List<Text>> = [
    ["Inning", "Play", "Outs", "Bases", teams.away, teams.home, "{teams.of(side)} win"],
  ]
  for step in steps {
    var row: List<Text> = ["{step.half.batting.half_name()} {step.half.inning}"]
    row.append(cause_cells(step))
    row.append([
      "{step.score.away}",
      "{step.score.home}",
      story.percent(step.after, step.ends_game()),
    ])
    rows.push(row)
  }

  listing = unicode.format_table(rows, [:left, :left, :right, :right, :right, :right, :right])
  var text =
    "{listing}\n{printf.replace_control_chars(game.final_score())} ({game.how_it_ended()})\n"
  if winner.line(game) is some(line) { text.add("{line}\n") }
  text
}
