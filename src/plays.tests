pub const grand_slam = Move { outs: 0, bases: 0, runs: 4 }

fn bases(text: Str) -> Bases { parse_bases(text) else panic("those aren't bases") }

fn judge(
  before: Str,
  kind: Kind,
  outs: OutsMade,
  after: Str,
  runs: PlayRuns,
  outs_before: Outs = 1,
) -> Impossibility? {
  move = Move { outs, bases: bases(after), runs }
  Diamond { outs: outs_before, bases: bases(before) }.impossibility(kind, move)
}

// Lists every move that a row can have, whether or not it's possible.
pub fn all_moves() -> List<Move> {
  List.filled_by(160, index => Move { outs: index / 40, bases: index % 8, runs: index / 8 % 5 })
}

test "ordinary and odd plays are allowed" {
  expect judge("", :single, 0, "1", 0) is none
  expect judge("123", :walk, 0, "123", 1) is none
  expect judge("123", :home_run, 0, "", 4) is none
  expect judge("", :error, 0, "", 1) is none
  expect judge("", :strikeout, 0, "1", 0) is none
  expect judge("13", :caught_stealing, 1, "", 1) is none
  expect judge("1", :fielders_choice, 1, "1", 0) is none
}

test "runners left on base by the third out may be listed or not" {
  expect judge("12", :groundout, 2, each("", "3"), 0) is none
}

test "each impossible play gets its own reason" {
  expect judge("12", :flyout, 3, "", 0) == :too_many_outs
  expect judge("", :groundout, 0, "1", 0) == :no_out
  expect judge("1", :single, 0, "12", 1) == :extra_player
  expect judge("", :pickoff, 1, "", 0) == :extra_player
  expect judge("12", :single, 0, "12", 0) == :missing_player
  expect judge("3", :single, 0, "12", 0) == :ran_backward
  expect judge("2", :steal, 0, "1", 0) == :ran_backward
  expect judge("2", :steal, 0, "2", 0) == :nothing_happened
  expect judge("1", :home_run, 0, "3", 1) == :short_home_run
}

test "a home run is refused only for a reason that's true of it" {
  diamond = each(all_diamonds())
  players = runners(diamond.bases) + 1
  for move in all_moves() {
    listed = move.outs + runners(move.bases) + move.runs
    why = diamond.impossibility(:home_run, move) else continue
    is_true = match why {
      :too_many_outs => diamond.outs + move.outs > 3
      :extra_player => listed > players
      :missing_player => listed < players
      :ran_backward => move.bases % 4 == 3 and diamond.bases == 4
      :home_run_third_out => diamond.outs + move.outs == 3
      :short_home_run => move.bases != 0
      :scoreless_home_run => move.runs == 0
      else => false
    }

    expect (move, why, is_true) == (move, why, true)
  }
}

test "no run scores when the batter makes the third out" {
  kind = each(Kind.flyout, Kind.groundout, Kind.batter_out)
  expect judge("3", kind, 1, "", 1, outs_before: 2) == :run_on_third_out
  expect judge("3", kind, 1, "", 1) is none
}

test "a run may come home before a runner is tagged for the third out" {
  expect judge("13", each(Kind.flyout, Kind.groundout), 2, "", 1) is none
  kind = each(Kind.single, Kind.strikeout, Kind.fielders_choice, Kind.caught_stealing)
  expect judge("13", kind, 1, "", 1, outs_before: 2) is none
}

test "a play has to fit its kind" {
  expect judge("", :triple, 0, each("1", "2"), 0) == :short_hit
  expect judge("2", :double, 0, "1", 1) == :short_hit
  expect judge("2", :flyout, 1, "1", 0) == :batter_reached
  expect judge("1", :strikeout, 0, "12", 0) == :first_was_taken
  expect judge("13", :strikeout, 1, "12", 0) == :first_was_taken
  expect judge("", each(Kind.sacrifice, Kind.fielders_choice), 1, "", 0) == :no_runner
  expect judge("1", :sacrifice, 1, "2", 0, outs_before: 2) == :late_sacrifice
  expect judge("3", :sacrifice, 1, "3", 0) == :no_run
  expect judge("123", :walk, 1, "123", 0) == :no_run
  expect judge("3", :hit_by_pitch, 0, "1", 1) == :dead_ball
  expect judge("12", :balk, 0, "13", 0) == :short_balk
  expect judge("13", :steal, 1, "1", 0) == :nothing_stolen
}

test "a player may take an extra base, or be put out trying" {
  expect judge("", :single, 0, "3", 0) is none
  expect judge("", :triple, 0, "", 1) is none
  expect judge("1", :double, 1, "", 1) is none
  expect judge("3", :walk, 0, "2", 1) is none
  expect judge("1", :balk, 0, "3", 0) is none
  expect judge("1", :strikeout, 0, "12", 0, outs_before: 2) is none
}

test "bases are written in order, each once" {
  expect parse_bases(each("21", "11", "4", "1-3")) is none
  expect runners(bases("13")) == 2
  for set in 0..8 { expect parse_bases(bases_text(set)) == set }
}

// The slow model follows each player through a play, where the program only counts them. A player
// starts on a base, or on 0 as the batter, and ends on a base or in one of these three ways.
const scored = 4
const put_out = 5
const unlisted = 6

data Trip { from: Int, to: Int }

// Lists every way that the players can end up, with nobody going back or passing a teammate.
fn all_trips(starts: [Int]) -> List<List<Trip>> {
  from = starts.last() else return [[]]
  var found = List<List<Trip>>()
  for behind in all_trips(starts[..starts.size - 1]) {
    for to in max(from, 1)..=unlisted {
      if to >= scored or behind.all(trip => trip.to < to or trip.to > scored) {
        found.push(behind + [Trip { from, to }])
      }
    }
  }

  found
}

// `trips` are in order from the batter, if there is one, to the lead runner.
fn fits(kind: Kind, outs_before: Int, trips: [Trip]) -> Bool {
  is_out = trips[0].to == put_out
  lead = trips[trips.size - 1]
  match kind {
    :single | :error => true
    :double => trips.all(trip => trip.to >= 2)
    :triple => trips.all(trip => trip.to >= 3)
    :home_run => trips[0].to == scored
      and trips.all(trip => trip.to == scored or trip.to == put_out)
      and outs_before + trips.count(trip => trip.to == put_out) < 3
    :walk | :intentional_walk | :interference => trips.size < 4 or lead.to == scored
    :hit_by_pitch => trips.all(trip => {
      is_forced = trips.count(other => other.from < trip.from) == trip.from
      trip.to == trip.from + if is_forced { 1 } else { 0 }
    })
    :fielders_choice => lead.from > 0
    :sacrifice => lead.from > 0 and outs_before < 2 and (trips[1].from < 3 or lead.to == scored)
    :strikeout => is_out or outs_before == 2 or not trips.any(trip => trip.from == 1)
    :groundout | :flyout | :batter_out =>
      is_out and (outs_before < 2 or trips.all(trip => trip.to != scored))
    :steal => trips.any(trip => trip.to != trip.from and (trip.from < 3 or trip.to == scored))
    :balk => trips.all(trip => trip.to > trip.from and (trip.from < 3 or trip.to == scored))
    :wild_pitch | :passed_ball | :advance_on_error | :advance =>
      trips.any(trip => trip.to != trip.from)
    :caught_stealing | :pickoff | :runner_out => trips.any(trip => trip.to == put_out)
  }
}

fn possible_moves(diamond: Diamond, kind: Kind) -> Set<Move> {
  on_base = bases_text(diamond.bases).bytes.map(digit => Int(digit - '0'))
  starts: List<Int> = if kind.is_batters { [0] + on_base } else { on_base }
  var moves = Set<Move>()
  for trips in all_trips(starts) {
    outs = trips.count(trip => trip.to == put_out)
    if trips.is_empty() or diamond.outs + outs > 3 { continue }
    if diamond.outs + outs < 3 and trips.any(trip => trip.to == unlisted) { continue }
    if not fits(kind, diamond.outs, trips) { continue }
    left = trips.filter(trip => trip.to < scored).map(trip => "{trip.to}").join("")
    moves.add(Move { outs, bases: bases(left), runs: trips.count(trip => trip.to == scored) })
  }

  moves
}

test "a play is accepted just when its players can have run that way" {
  kind = each(Kind.all)
  for diamond in all_diamonds() {
    possible = possible_moves(diamond, kind)
    for move in all_moves() {
      is_accepted = diamond.impossibility(kind, move) is none
      expect (diamond, move, is_accepted) == (diamond, move, possible.has(move))
    }
  }
}
