// Works backward from the last inning, to find the home team's chance from any situation.
import ./habits { Habits }
import ./league { HalfInning, Rules, Score, Side, Situation }
import ./plays { Diamond }
import ./rallies { Rallies }

// A chance of winning, in millionths. A tie counts as half a win.
pub const certain = 1_000_000
pub type Chance = Int where 0 <= it <= certain

// `openings` has the chance at the start of each scheduled half-inning, for each lead from -reach
// to reach. No team can come back from more than that.
pub type Odds {
  rules: Rules,
  habits: Habits,
  rallies: Rallies,
  reach: Int,
  openings: Map<HalfInning, List<F64>>,
}
  claim 0 <= @reach <= 99 * rallies.longest
  claim every _, by_lead in @openings { by_lead.size == 2 * @reach + 1 }

pub fn Odds.new(rules: Rules, habits: Habits) -> Odds {
  reach = rules.innings * rallies.longest
  var odds = Odds { rules, habits, rallies: Rallies(habits), reach, openings: Map() }
  for inning in reverse 1..=rules.innings {
    for batting in reverse Side.all {
      half = HalfInning { inning, batting }
      odds.openings[half] =
        List.filled_by(2 * reach + 1, index => odds.opening(half, index - reach))
    }
  }

  odds
}

fn worth_of_final(lead: Int) -> F64 {
  if lead > 0 { 1.0 } else if lead < 0 { 0.0 } else { 0.5 }
}

// A lead starts as the difference of two scores, so a rally on top of it can't overflow.
spec fn is_within(lead: Int, limit: Int) -> Bool { -limit <= lead <= limit }

fn Odds.opening(self, half: HalfInning, lead: Int) -> F64 {
  proved require is_within(lead, 1 << 58)

  if lead.abs() > @reach { return worth_of_final(lead) }
  if @openings.get(half) is some(by_lead) { return by_lead[lead + @reach] }
  @during(half, @rules.opening_diamond(half.inning), 0, lead)
}

// A rally that ends the game early needs no special case. If it went on, the home team would only
// win by more.
fn Odds.during(self, half: HalfInning, diamond: Diamond, half_runs: Size, lead: Int) -> F64 {
  proved require is_within(lead, 1 << 56)

  var total = 0.0
  for runs, chance in @rallies.chances(diamond) {
    counted = @rules.counted(half.inning, :no, half_runs, runs)
    total += chance
      * @after(half, if half.batting == :home { lead + counted } else { lead - counted })
  }

  total
}

fn Odds.after(self, half: HalfInning, lead: Int) -> F64 {
  proved require is_within(lead, 1 << 58)

  if @rules.ending_after(half, :no, lead) is not none { return worth_of_final(lead) }

  if half.batting == :away { return @opening(half.next(), lead) }

  // The teams have the same habits, so extra innings are an even contest, however many there are.
  if half.inning >= @rules.innings { return 0.5 }
  called = @habits.call_chance(half.inning)
  called * worth_of_final(lead) + (1.0 - called) * @opening(half.next(), lead)
}

pub fn to_chance(share: F64) -> Chance {
  (share * F64(certain)).round().to_int(0, certain) else panic("an average of chances is a chance")
}

// Returns the home team's chance before the next play.
pub fn Odds.at(self, now: Situation) -> Chance {
  to_chance(@during(now.half, now.diamond, now.half_runs, now.score.lead()))
}

// Returns the home team's chance when a half-inning ends, before it's known whether there's time
// for another.
pub fn Odds.at_end_of(self, half: HalfInning, score: Score) -> Chance {
  to_chance(@after(half, score.lead()))
}
