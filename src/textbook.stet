// What each kind of play usually does. This lets a play that the league made with one set of
// runners stand in for the same play with another.
import ./plays { Bases, Kind, Move }

type Effect =
  | hit(bases: Int)  // The batter and every runner take this many bases.
  | force
  | out_and_hold
  | out_and_advance
  | all_advance
  | one_advances
  | lead_runner_out

table effect(kind: Kind) -> Effect {
  :single or :error                           => :hit(1)
  :double                                     => :hit(2)
  :triple                                     => :hit(3)
  :home_run                                   => :hit(4)
  :walk or :intentional_walk or :hit_by_pitch or :interference => :force
  :strikeout or :flyout or :batter_out or :fielders_choice => :out_and_hold
  :groundout or :sacrifice                    => :out_and_advance
  :wild_pitch or :passed_ball or :balk or :advance_on_error => :all_advance
  :steal or :advance                          => :one_advances
  :caught_stealing or :pickoff or :runner_out => :lead_runner_out
}

// A rough guess at a hundred plays of youth baseball, for a league with few records of its own.
pub const typical_plays: List<(Kind, Int)> = [
  (:strikeout, 20),
  (:groundout, 16),
  (:flyout, 11),
  (:walk, 16),
  (:single, 14),
  (:error, 6),
  (:double, 3),
  (:triple, 1),
  (:home_run, 1),
  (:steal, 5),
  (:wild_pitch, 6),
  (:caught_stealing, 1),
]

// `reached` has a bit for each player, as Bases does, and those past third base have scored.
fn arriving(reached: Int, outs: plays.OutsMade = 0) -> Move {
  Move { outs, bases: reached % 8, runs: (reached / 8).count_ones() }
}

// Returns none for a play that can't be made with these runners, such as a steal with nobody on.
pub fn move(kind: Kind, bases: Bases) -> Move? {
  if bases == 0 and not kind.is_batters { return none }

  match effect(kind) {
    :hit(taken) => arriving((bases * 2 + 1) << (taken - 1))
    :force => plays.forced_move(bases)
    :out_and_hold => arriving(bases, outs: 1)
    :out_and_advance => arriving(bases * 2, outs: 1)
    :all_advance => arriving(bases * 2)
    :one_advances => {
      // Stealing home is too rare to suppose.
      from = try [2, 1].first_where(base => (bases & base) != 0 and (bases & (base * 2)) == 0)
      arriving(bases + from)
    }
    :lead_runner_out => arriving(bases - try [4, 2, 1].first_where(base => bases >= base), outs: 1)
  }
}

test "every textbook move is a possible one" {
  kind = each(Kind.all)
  bases = each(0..8)
  if move(kind, bases) is some(usual) {
    // With nobody on, these two stand in for the groundout that they would have been.
    made: Kind = if bases == 0 and kind is :sacrifice | :fielders_choice {
      :groundout
    } else {
      kind
    }

    expect plays.Diamond { outs: 0, bases }.impossibility(made, usual) is none
  }
}

test "a walk moves only the runners who are forced" {
  expect move(:walk, 5) == Move { outs: 0, bases: 7, runs: 0 }
  expect move(:walk, 7) == Move { outs: 0, bases: 7, runs: 1 }
  expect move(:double, 5) == Move { outs: 0, bases: 6, runs: 1 }
  expect move(:steal, 5) == Move { outs: 0, bases: 6, runs: 0 }
  expect move(:steal, 6) is none
}
