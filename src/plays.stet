// What one play can do to the outs and the runners.

// A set of bases, as bits: 1 is first, 2 is second and 4 is third. So the number goes up whenever
// a runner reaches base or moves up, unless someone also scores or is put out.
pub type Bases = Int where 0 <= it <= 7
pub type Outs = Int where 0 <= it <= 2
pub type OutsMade = Int where 0 <= it <= 3
pub type PlayRuns = Int where 0 <= it <= 4

// The outs and the runners before a play.
pub data Diamond { outs: Outs, bases: Bases }

// What a play did: the outs that it made, where it left the runners, and how many came home.
pub data Move { outs: OutsMade, bases: Bases, runs: PlayRuns }

// A play by the batter ends that turn at bat. A runner's play comes between pitches. A strikeout
// needs no out, since the batter may reach on a dropped third strike.
pub table Kind     | is_batters: Bool | needs_out: Bool {
  single           | true             | false
  double           | true             | false
  triple           | true             | false
  home_run         | true             | false
  walk             | true             | false
  intentional_walk | true             | false
  hit_by_pitch     | true             | false
  interference     | true             | false
  error            | true             | false
  fielders_choice  | true             | false
  sacrifice        | true             | false
  strikeout        | true             | false
  groundout        | true             | true
  flyout           | true             | true
  batter_out       | true             | true
  steal            | false            | false
  wild_pitch       | false            | false
  passed_ball      | false            | false
  balk             | false            | false
  advance_on_error | false            | false
  advance          | false            | false
  caught_stealing  | false            | true
  pickoff          | false            | true
  runner_out       | false            | true
}

pub table Impossibility | message: Str {
  too_many_outs         | "an inning has only three outs for each team"
  no_out                | "this kind of play makes an out, but the outs didn't go up"
  extra_player          | "the outs, bases and runs add up to more players than were in the play"
  missing_player        | "a player in this play isn't out, on base or home"
  ran_backward          | "a runner went back to an earlier base"
  nothing_happened      | "no runner moved or was put out"
  short_home_run        | "a home run brings everyone home"
}

// Counts the runners on the bases from first to `last`.
pub fn runners(bases: Bases, last: Int = 3) -> Int {
  first = bases % 2
  second = if last >= 2 { bases / 2 % 2 } else { 0 }
  third = if last >= 3 { bases / 4 } else { 0 }
  first + second + third
}

// Reads the numbers of the occupied bases, such as "13" for first and third.
pub fn parse_bases(text: Str) -> Bases? {
  match text {
    "" | "0" => 0
    "1" => 1
    "2" => 2
    "12" => 3
    "3" => 4
    "13" => 5
    "23" => 6
    "123" => 7
    else => none
  }
}

pub fn bases_text(bases: Bases) -> Str { ["", "1", "2", "12", "3", "13", "23", "123"][bases] }

// Lists the diamonds so that a play which scores no run always leads to a later one.
pub fn all_diamonds() -> List<Diamond> {
  List.filled_by(24, index => Diamond { outs: index / 8, bases: index % 8 })
}

pub fn Diamond.is_ended_by(self, move: Move) -> Bool { @outs + move.outs >= 3 }

pub fn Diamond.after(self, move: Move) -> Diamond {
  require not @is_ended_by(move)

  Diamond { outs: @outs + move.outs, bases: move.bases }
}

// Says why a play of this kind can't have made this move, or returns none if it can.
pub fn Diamond.impossibility(self, kind: Kind, move: Move) -> Impossibility? {
  // Nobody scores who wasn't batting or on base.
  claim if result is none {
    move.runs <= runners(@bases) + if kind.is_batters { 1 } else { 0 }
  }

  // Every play makes progress, which is what lets a half-inning be worked out from its end.
  claim if result is none { move.outs > 0 or move.runs > 0 or move.bases > @bases }

  batters = if kind.is_batters { 1 } else { 0 }
  players = runners(@bases) + batters
  accounted_for = move.outs + runners(move.bases) + move.runs

  if @outs + move.outs > 3 { return :too_many_outs }
  if kind.needs_out and move.outs == 0 { return :no_out }
  if accounted_for > players { return :extra_player }

  // After the third out, a scorer needn't say who was left on base.
  if accounted_for < players and not @is_ended_by(move) { return :missing_player }
  for base in 1..=2 {
    if runners(move.bases, base) > runners(@bases, base) + batters { return :ran_backward }
  }

  if move.outs == 0 and move.runs == 0 and move.bases == @bases { return :nothing_happened }
  if kind == :home_run and move.runs != players { return :short_home_run }
  none
}
