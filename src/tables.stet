// Plain-text tables for the terminal.
import unicode
import ./games { Game }

pub fn of_games(season: [Game]) -> Text {
  var rows: List<List<Text>> = [["Game", "Teams", "Final score", "Ending"]]
  for game in season {
    teams = "{game.teams.away} at {game.teams.home}"
    rows.push([game.id, teams, game.final_score(), game.how_it_ended()])
  }

  unicode.format_table(rows, [])
}
