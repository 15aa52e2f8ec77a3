// Tests the forms that right records may take, through the whole program.
import server/scenarios { run_command, write_file }
import /src/main { with_tool }
import /src/scorer { header }

test "games may take turns, and go on in a file that has its columns in another order"
    with scenarios {
  with_tool(() => {
    write_file(
      "plays.csv",
      """
        {header}
        2,Foxes,Comets,1,top,home_run,0,,1
        1,Otters,Herons,1,top,walk,0,1,0
        2,Foxes,Comets,1,top,strikeout,1,,0
        1,Otters,Herons,1,top,strikeout,1,1,0

        """,
    )
    write_file(
      "more.csv",
      """
        notes,play,runs,bases,outs,half,inning,home,away,game
        double play,groundout,0,,3,top,1,Herons,Otters,1
        rain,called,,,,,,Comets,Foxes,2
        ,home_run,1,,0,bottom,1,Herons,Otters,1

        """,
    )
    expect run_command("games -r league.json plays.csv more.csv").stdout == """
      Game  Teams             Final score         Ending
      2     Foxes at Comets   Foxes 1, Comets 0   called in the 1st
      1     Otters at Herons  Herons 1, Otters 0  walk-off in the 1st

      """
  })
}

test "a spreadsheet's capitals, spaces, quotes, line endings and empty rows are accepted"
    with scenarios {
  with_tool(() => {
    text = """
      Game, Away,Home,Inning,Half,Play,Outs,Bases,Runs,Batter
      1,Otters,Herons,1,Top,Walk,0,1,0,Ana
      1,Otters,Herons,1,Top,Fielder's choice,1,1,0,Bo
      1,Otters,Herons,1,Top,Groundout,3,0,0,Cy
      ,,,,,,,,,
      1,Otters,Herons,1,Bottom, Hit by pitch ,0,1,0,Owen
      1,Otters,Herons,1,Bottom,Double,0,2,1,"Dee, Jr."

      """
    write_file("plays.csv", "\u{feff}{text}".replace("\n", "\r\n"))
    expect run_command("plays -r league.json plays.csv --game 1").stdout == """
      Inning    Play             Outs  Bases  Otters  Herons  Herons win
      top 1     walk                0      1       0       0         40%
      top 1     fielders choice     1      1       0       0         53%
      top 1     groundout           3              0       0         72%
      bottom 1  hit by pitch        0      1       0       0         81%
      bottom 1  double              0      2       0       1        100%

      Herons 1, Otters 0 (walk-off in the 1st)
      Winning play: double by Dee, Jr. in the bottom of the 1st

      """
  })
}
