// A league's rules: how many runs count, and when a half-inning or a game is over.
part rulebook

import json { Json }
import ./plays { Bases, Diamond, Kind, Move }

pub type Innings = Int where 1 <= it <= 99
pub type Positive = Int where it >= 1
type BasesText = Text where plays.parse_bases(it) is not none, "must be bases, such as 2 or 12"

// A team that leads by `lead` runs wins, once the other has batted in `after_inning` innings.
pub data Mercy { lead: Positive, after_inning: Positive }

pub data Rules {
  innings: Innings,
  run_cap: Positive? = none,
  uncapped_from: Positive? = none,
  uncapped_if_announced: Bool = false,
  mercy: List<Mercy> = [],
  extra_innings: Size? = none,  // With none, a tied game goes on until someone wins.
  extra_innings_bases: BasesText = "",
}

pub Rules is Json

// The away team bats in the top of an inning, and the home team in the bottom.
pub type Side = away | home

pub fn Side.other(self) -> Side {
  if self == :away { :home } else { :away }
}

pub fn Side.half_name(self) -> Str {
  if self == :away { "top" } else { "bottom" }
}

pub data HalfInning { inning: Positive, batting: Side }

pub fn HalfInning.next(self) -> HalfInning {
  HalfInning {
    inning: if @batting == :home { @inning + 1 } else { @inning },
    batting: @batting.other(),
  }
}

pub fn HalfInning.label(self) -> Text { "{@batting.half_name()} of the {ordinal(@inning)}" }

pub fn ordinal(number: Int) -> Text {
  suffix = match number % 10 {
    _ if number % 100 / 10 == 1 => "th"
    1 => "st"
    2 => "nd"
    3 => "rd"
    else => "th"
  }

  "{number}{suffix}"
}

expect [1, 2, 3, 4, 11, 13, 21].map(ordinal).join(" ") == "1st 2nd 3rd 4th 11th 13th 21st"

pub data Score { away: Size = 0, home: Size = 0 }

pub fn Score.of(self, side: Side) -> Size {
  if side == :away { @away } else { @home }
}

// In this program, a lead is always the home team's, so it's negative if they're behind.
pub fn Score.lead(self) -> Int { @home - @away }

// Whether the umpire has made this inning the last, and if so, whether it had started by then.
pub type Announced = no | before_inning | during_inning

// A game as it stands before a play. `half_runs` have been counted in this half-inning so far.
pub data Situation {
  half: HalfInning,
  diamond: Diamond,
  half_runs: Size,
  score: Score,
  announced: Announced = :no,
}

// An umpire can cut a game short in two ways. A call stops it on the spot, and its ending is
// `called`. An announcement makes an inning the last, and the ending is then `time_limit`, unless
// there's a walk-off or a call. The other endings follow from the rules alone.
pub type Ending = played_out | walk_off | mercy | time_limit | called

pub type Next = same_half(Situation) | next_half(Situation) | over(Ending)

pub fn Rules.cap_in(self, inning: Int, announced: Announced) -> Positive? {
  if @uncapped_if_announced and announced == :before_inning { return none }
  if @uncapped_from is some(first) and inning >= first { none } else { @run_cap }
}

// Returns how many of `runs` more runs count, in a half-inning that has `half_runs` already.
pub fn Rules.counted(self, inning: Int, announced: Announced, half_runs: Size, runs: Size) -> Size {
  if @cap_in(inning, announced) is some(cap) { min(runs, max(cap - half_runs, 0)) } else { runs }
}

fn Rules.is_mercy(self, inning: Int, margin: Int) -> Bool {
  @mercy.any(rule => inning >= rule.after_inning and margin >= rule.lead)
}

// Says whether the game ends at once, in the middle of this half-inning.
fn Rules.ending_during(self, half: HalfInning, announced: Announced, lead: Int) -> Ending? {
  if half.batting == :away { return none }
  if (half.inning >= @innings or announced != :no) and lead > 0 { return :walk_off }
  if @is_mercy(half.inning, lead) { :mercy } else { none }
}

// Returns how many of `runs` more runs come home before the game is over.
fn Rules.before_ending(self, now: Situation, runs: Size) -> Size {
  for scored in 0..runs {
    if @ending_during(now.half, now.announced, now.score.lead() + scored) is not none {
      return scored
    }
  }

  runs
}

// Says whether the game ends with this half-inning.
pub fn Rules.ending_after(self, half: HalfInning, announced: Announced, lead: Int) -> Ending? {
  if announced != :no and (half.batting == :home or lead > 0) { return :time_limit }

  is_late = half.inning >= @innings
  if half.batting == :away {
    if is_late and lead > 0 { return :played_out }
    return if @is_mercy(half.inning, lead) { :mercy } else { none }
  }

  if is_late and lead != 0 { return :played_out }
  if @extra_innings is some(extra) and half.inning - @innings >= extra { return :played_out }
  if @is_mercy(half.inning, lead.abs()) { :mercy } else { none }
}

// Says whether the team that's behind would lose even if it reached the cap in every turn at bat
// that it has left, and gave up no more runs.
pub fn Rules.is_out_of_reach(self, now: Situation) -> Bool {
  trailing: Side = if now.score.lead() > 0 { :away } else { :home }
  var deficit = now.score.lead().abs(), half = now.half
  while deficit > 0 {
    if half.batting == trailing {
      cap = @cap_in(half.inning, now.announced) else return false
      deficit -= if half == now.half { cap - now.half_runs } else { cap }
    }

    lead = if trailing == :away { deficit } else { -deficit }
    if deficit > 0 and @ending_after(half, now.announced, lead) is not none { return true }
    half = half.next()
  }

  false
}

pub fn Rules.opening_diamond(self, inning: Int) -> Diamond {
  if inning <= @innings { return Diamond { outs: 0, bases: 0 } }
  bases: Bases = plays.parse_bases(@extra_innings_bases) else panic("its type has checked it")
  Diamond { outs: 0, bases }
}

fn Rules.opening(self, half: HalfInning, score: Score, announced: Announced = :no) -> Situation {
  Situation { half, diamond: @opening_diamond(half.inning), half_runs: 0, score, announced }
}

pub fn Rules.first_pitch(self) -> Situation {
  claim is_first_pitch(result)

  @opening(HalfInning { inning: 1, batting: :away }, Score {})
}

// The umpire's word that the inning of `half`, where the next play would be, is the last.
pub data Announcement { half: HalfInning, lifts_cap: Bool, next: Next }

// Returns what it does to announce the last inning, when the game would have gone on to `next`.
pub fn Rules.announcement(self, next: Next) -> Announcement {
  proved require next is :same_half(due) | :next_half(due) and due.announced == :no
  claim is_announced_by_the_book(self, next, result)

  :same_half(now) | :next_half(now) = next else panic("the game isn't over")
  half = now.half
  is_new_inning = next is :next_half(_) and half.batting == :away
  later = Situation {
    ..now,
    announced: if is_new_inning { :before_inning } else { :during_inning },
  }

  Announcement {
    half,
    lifts_cap: @cap_in(half.inning, later.announced) != @cap_in(half.inning, now.announced),
    next: match next {
      _ if half.batting == :home and now.score.lead() > 0 => :over(:time_limit)
      :next_half(_) => :next_half(later)
      else => :same_half(later)
    },
  }
}

// Returns the score after a play, and what comes next.
pub fn Rules.after(self, now: Situation, kind: Kind, move: Move) -> (Score, Next) {
  claim is_by_the_book(self, now, kind, move, result.0, result.1)

  // That claim can't catch a mistake that the rulebook shares with this code. So these two check
  // the rulebook as well, by ruling out a harm and not by restating a rule.

  // A game doesn't end too soon: the home team never loses or ties without its whole turn at bat.
  spec gained = result.0.home - now.score.home
  claim if result.1 is :over(_) and result.0.home <= result.0.away {
    now.half.batting == :home
      and (now.diamond.outs + move.outs >= 3
        or (@run_cap is some(cap) and now.half_runs + gained >= cap))
  }

  // Nor does it go on too long: no extra inning is played with a winner, or past the league's
  // limit.
  claim if result.1 is :next_half(later)
      and later.half.batting == :away
      and later.half.inning > @innings {
    result.0.home == result.0.away
      and if @extra_innings is some(extra) { later.half.inning <= @innings + extra }
  }

  half = now.half
  announced = now.announced
  within_cap = @counted(half.inning, announced, now.half_runs, move.runs)
  runs = if kind == :home_run { within_cap } else { @before_ending(now, within_cap) }
  half_runs = now.half_runs + runs
  score = match half.batting {
    :away => Score { ..now.score, away: now.score.away + runs }
    :home => Score { ..now.score, home: now.score.home + runs }
  }

  if @ending_during(half, announced, score.lead()) is some(ending) { return (score, :over(ending)) }

  is_capped = @cap_in(half.inning, announced) is some(cap) and half_runs >= cap
  if not (is_capped or now.diamond.is_ended_by(move)) {
    diamond = now.diamond.after(move)
    return (score, :same_half(Situation { half, diamond, half_runs, score, announced }))
  }

  if @ending_after(half, announced, score.lead()) is some(ending) { return (score, :over(ending)) }
  (score, :next_half(@opening(half.next(), score, announced)))
}
