// What one play can do to the outs and the runners.

// A set of bases, as bits: 1 is first, 2 is second and 4 is third. So the number goes up whenever
// a runner reaches base or moves up, unless someone also scores or is put out.
pub type Bases = Int where 0 <= it <= 7
pub type Outs = Int where 0 <= it <= 2
pub type OutsMade = Int where 0 <= it <= 3
pub type PlayRuns = Int where 0 <= it <= 4

// The outs and the runners before a play.
pub data Diamond { outs: Outs, bases: Bases }

// What a play did: the outs that it made, where it left the runners, and how many came home.
pub data Move { outs: OutsMade, bases: Bases, runs: PlayRuns }

// A play by the batter ends that turn at bat. A runner's play comes between pitches. A strikeout
// needs no out, since the batter may reach on a dropped third strike.
pub table Kind     | is_batters: Bool | needs_out: Bool {
  single           | true             | false
  double           | true             | false
  triple           | true             | false
  home_run         | true             | false
  walk             | true             | false
  intentional_walk | true             | false
  hit_by_pitch     | true             | false
  interference     | true             | false
  error            | true             | false
  fielders_choice  | true             | false
  sacrifice        | true             | false
  strikeout        | true             | false
  groundout        | true             | true
  flyout           | true             | true
  batter_out       | true             | true
  steal            | false            | false
  wild_pitch       | false            | false
  passed_ball      | false            | false
  balk             | false            | false
  advance_on_error | false            | false
  advance          | false            | false
  caught_stealing  | false            | true
  pickoff          | false            | true
  runner_out       | false            | true
}

pub fn Kind.label(self) -> Text { @name.replace("_", " ") }

pub table Impossibility | message: Str {
  too_many_outs         | "an inning has only three outs for each team"
  no_out                | "this kind of play makes an out, but the outs didn't go up"
  extra_player          | "the outs, bases and runs add up to more players than were in the play"
  missing_player        | "a player in this play isn't out, on base or home"
  ran_backward          | "a runner went back to an earlier base"
  nothing_happened      | "no runner moved or was put out"
  short_home_run        | "a home run leaves nobody on base"
  scoreless_home_run    | "a home run scores at least one run"
  home_run_third_out    | "a home run can't make the third out"
  short_hit             | "a double leaves nobody on first, and a triple nobody on first or second"
  run_on_third_out      | "no run scores when the batter makes the third out"
  batter_reached        | "the batter is out on this kind of play, and can't be on base"
  first_was_taken       | "with first taken and under two out, a batter who strikes out is out"
  no_runner             | "this kind of play needs a runner on base"
  late_sacrifice        | "there's no sacrifice with two out"
  no_run                | "this play brings the runner on third home"
  dead_ball             | "a hit batter takes first, and only forced runners move up"
  nothing_stolen        | "a runner was out at home and nobody moved up, so no base was stolen"
  short_balk            | "a balk moves every runner up"
}

// Counts the runners on the bases from first to `last`.
pub fn runners(bases: Bases, last: Int = 3) -> Int {
  claim if last == 3 { result == [0, 1, 1, 2, 1, 2, 2, 3][bases] }

  first = bases % 2
  second = if last >= 2 { bases / 2 % 2 } else { 0 }
  third = if last >= 3 { bases / 4 } else { 0 }
  first + second + third
}

// Reads the numbers of the occupied bases, such as "13" for first and third.
pub fn parse_bases(text: Str) -> Bases? {
  match text {
    "" | "0" => 0
    "1" => 1
    "2" => 2
    "12" => 3
    "3" => 4
    "13" => 5
    "23" => 6
    "123" => 7
    else => none
  }
}

pub fn bases_text(bases: Bases) -> Str { ["", "1", "2", "12", "3", "13", "23", "123"][bases] }

// Lists the diamonds so that a play which scores no run always leads to a later one.
pub fn all_diamonds() -> List<Diamond> {
  claim result.size == 24
  claim every diamond: Diamond { result[8 * diamond.outs + diamond.bases] == diamond }

  List.filled_by(24, index => Diamond { outs: index / 8, bases: index % 8 })
}

pub fn Diamond.is_ended_by(self, move: Move) -> Bool { @outs + move.outs >= 3 }

pub fn Diamond.after(self, move: Move) -> Diamond {
  require not @is_ended_by(move)

  Diamond { outs: @outs + move.outs, bases: move.bases }
}

// Returns the move that puts the batter on first, and moves up only the runners who are forced.
pub fn forced_move(bases: Bases) -> Move {
  Move { outs: 0, bases: (bases | (bases + 1)) % 8, runs: if bases == 7 { 1 } else { 0 } }
}

// Says whether the runners can have ended on `after`, if `batters` more players joined them.
fn can_reach(before: Bases, after: Bases, batters: Int) -> Bool {
  runners(after, 1) <= runners(before, 1) + batters
    and runners(after, 2) <= runners(before, 2) + batters
}

// Says why a move that adds up doesn't fit this kind of play. While the ball is live, anyone may
// take more bases than the play gave them, or be put out trying, so most kinds allow a lot.
fn Diamond.misfit(self, kind: Kind, move: Move) -> Impossibility? {
  batter_may_be_out = move.outs > 0 and can_reach(@bases, move.bases, 0)
  match kind {
    :double if runners(move.bases, 1) > 0 => :short_hit
    :triple if runners(move.bases, 2) > 0 => :short_hit
    :home_run if @is_ended_by(move) => :home_run_third_out
    :home_run if move.bases != 0 => :short_home_run
    :home_run if move.runs == 0 => :scoreless_home_run
    :walk | :intentional_walk | :interference if @bases == 7 and move.runs == 0 => :no_run
    :hit_by_pitch if move != forced_move(@bases) => :dead_ball
    :fielders_choice | :sacrifice if @bases == 0 => :no_runner
    :sacrifice if @outs == 2 => :late_sacrifice
    :sacrifice if @bases == 4 and move.runs == 0 => :no_run
    :strikeout if @outs < 2 and runners(@bases, 1) > 0 and not batter_may_be_out => :first_was_taken

    // With fewer outs, a run may come home after the batter's out and before a runner's.
    :groundout | :flyout | :batter_out if @outs == 2 and move.runs > 0 => :run_on_third_out
    :groundout | :flyout | :batter_out if not batter_may_be_out => :batter_reached
    :steal if move.runs == 0 and move.bases == @bases - 4 => :nothing_stolen
    :balk if @bases >= 4 and move.runs == 0 => :no_run
    :balk if not can_reach(@bases * 2 % 8, move.bases, 0) => :short_balk
    else => none
  }
}

// Says why a play of this kind can't have made this move, or returns none if it can.
pub fn Diamond.impossibility(self, kind: Kind, move: Move) -> Impossibility? {
  // Nobody scores who wasn't batting or on base.
  claim if result is none {
    move.runs <= runners(@bases) + if kind.is_batters { 1 } else { 0 }
  }

  // Every play makes progress, which is what lets a half-inning be worked out from its end.
  claim if result is none { move.outs > 0 or move.runs > 0 or move.bases > @bases }

  // No run counts when a catch or a throw retires the batter for the third out.
  claim if result is none
      and @outs == 2
      and kind is :groundout | :flyout | :batter_out | :sacrifice {
    move.runs == 0
  }

  // Nobody is left behind the base that a double or a triple reached.
  claim if result is none {
    match kind {
      :double => move.bases is 0 | 2 | 4 | 6
      :triple => move.bases is 0 | 4
      else => true
    }
  }

  // A home run stands just when someone scores, everyone else is out, and that isn't three outs.
  claim if kind == :home_run {
    (result is none)
      == (move.runs >= 1
        and move.bases == 0
        and move.runs + move.outs == runners(@bases) + 1
        and @outs + move.outs < 3)
  }

  batters = if kind.is_batters { 1 } else { 0 }
  players = runners(@bases) + batters
  accounted_for = move.outs + runners(move.bases) + move.runs

  if @outs + move.outs > 3 { return :too_many_outs }
  if kind.needs_out and move.outs == 0 { return :no_out }
  if accounted_for > players { return :extra_player }

  // After the third out, a scorer needn't say who was left on base.
  if accounted_for < players and not @is_ended_by(move) { return :missing_player }
  if not can_reach(@bases, move.bases, batters) { return :ran_backward }
  if move.outs == 0 and move.runs == 0 and move.bases == @bases { return :nothing_happened }
  @misfit(kind, move)
}
