// Works backward from the last inning, to find the home team's chance from any situation.
import ./habits { Habits }
import ./league { Announced, HalfInning, Rules, Score, Side, Situation }
import ./plays { Diamond }
import ./rallies { Rallies }

// A chance of winning, in millionths. A tie counts as half a win.
pub const certain = 1_000_000
pub type Chance = Int where 0 <= it <= certain

// `openings` has the chance at the start of each scheduled half-inning, for each lead from -reach
// to reach. No team can come back from more than that. An inning that this league ever announces
// before it starts is there both ways.
pub type Odds {
  rules: Rules,
  habits: Habits,
  rallies: Rallies,
  reach: Int,
  openings: Map<(HalfInning, Announced), List<F64>>,
}
  claim 0 <= @reach <= 99 * rallies.longest
  claim every _, by_lead in @openings { by_lead.size == 2 * @reach + 1 }

pub fn Odds.new(rules: Rules, habits: Habits) -> Odds {
  reach = rules.innings * rallies.longest
  var odds = Odds { rules, habits, rallies: Rallies(habits), reach, openings: Map() }
  for inning in reverse 1..=rules.innings {
    odds.add_openings(inning, :no)
    if odds.habits.announcement_chance(inning) > 0.0 { odds.add_openings(inning, :before_inning) }
  }

  odds
}

fn Odds.add_openings(edit self, inning: league.Positive, announced: Announced) {
  for batting in reverse Side.all {
    half = HalfInning { inning, batting }
    @openings[(half, announced)] =
      List.filled_by(2 * @reach + 1, index => @opening(half, announced, index - @reach))
  }
}

fn worth_of_final(lead: Int) -> F64 {
  if lead > 0 { 1.0 } else if lead < 0 { 0.0 } else { 0.5 }
}

// A lead starts as the difference of two scores, so a rally on top of it can't overflow.
spec fn is_within(lead: Int, limit: Int) -> Bool { -limit <= lead <= limit }

fn Odds.opening(self, half: HalfInning, announced: Announced, lead: Int) -> F64 {
  proved require is_within(lead, 1 << 58)

  if lead.abs() > @reach { return worth_of_final(lead) }
  if @openings.get((half, announced)) is some(by_lead) { return by_lead[lead + @reach] }
  @during(half, announced, @rules.opening_diamond(half.inning), 0, lead)
}

// A rally that ends the game early needs no special case. If it went on, the home team would only
// win by more.
fn Odds.during(
  self,
  half: HalfInning,
  announced: Announced,
  diamond: Diamond,
  half_runs: Size,
  lead: Int,
) -> F64 {
  proved require is_within(lead, 1 << 56)

  var total = 0.0
  for runs, chance in @rallies.chances(diamond) {
    counted = @rules.counted(half.inning, announced, half_runs, runs)
    total += chance
      * @after(half, announced, if half.batting == :home { lead + counted } else { lead - counted })
  }

  total
}

fn Odds.after(self, half: HalfInning, announced: Announced, lead: Int) -> F64 {
  proved require is_within(lead, 1 << 58)

  if @rules.ending_after(half, announced, lead) is not none { return worth_of_final(lead) }

  if half.batting == :away { return @opening(half.next(), announced, lead) }

  // The teams have the same habits, so extra innings are an even contest, however many there are.
  if half.inning >= @rules.innings { return 0.5 }
  called = @habits.call_chance(half.inning)
  called * worth_of_final(lead) + (1.0 - called) * @going_on_to(half.next(), lead)
}

// Returns the chance once there's time for the inning that starts with `top`, before it's known
// whether it will be announced as the last.
fn Odds.going_on_to(self, top: HalfInning, lead: Int) -> F64 {
  proved require is_within(lead, 1 << 58)

  usual = @opening(top, :no, lead)
  announced = @habits.announcement_chance(top.inning)
  if announced == 0.0 { return usual }  // Then the other way hasn't been worked out.
  announced * @opening(top, :before_inning, lead) + (1.0 - announced) * usual
}

pub fn to_chance(share: F64) -> Chance {
  (share * F64(certain)).round().to_int(0, certain) else panic("an average of chances is a chance")
}

// Returns the home team's chance before the next play.
pub fn Odds.at(self, now: Situation) -> Chance {
  to_chance(@during(now.half, now.announced, now.diamond, now.half_runs, now.score.lead()))
}

// Returns the home team's chance when a half-inning ends, before it's known whether there's time
// for another, or whether that one will be announced.
pub fn Odds.at_end_of(self, half: HalfInning, announced: Announced, score: Score) -> Chance {
  to_chance(@after(half, announced, score.lead()))
}
