// The league's rules as an umpire would read them, for claims. This calls none of the code that
// applies them, so that a slip there can't change both.
part of league

pub spec fn is_first_pitch(now: Situation) -> Bool {
  now.half.inning == 1
    and now.half.batting == :away
    and now.diamond.outs == 0
    and now.diamond.bases == 0
    and now.half_runs == 0
    and now.score.away == 0
    and now.score.home == 0
    and now.announced == :no
}

// Returns the most runs that count in this half-inning, or none if it has no cap.
pub spec fn limit(rules: Rules, now: Situation) -> Positive? {
  match rules.uncapped_from {
    some(first) if first <= now.half.inning => none
    _ if now.announced == :before_inning and rules.uncapped_if_announced => none
    else => rules.run_cap
  }
}

// Says whether a team that's ahead at the end of this inning has won.
spec fn is_last_inning(rules: Rules, now: Situation) -> Bool {
  now.half.inning >= rules.innings or now.announced is :before_inning | :during_inning
}

spec fn has_mercy_lead(rules: Rules, inning: Int, ours: Int, theirs: Int) -> Bool {
  any rule in rules.mercy { rule.after_inning <= inning and theirs + rule.lead <= ours }
}

// Says how the game ends at this score, or returns none if it goes on.
spec fn verdict(rules: Rules, now: Situation, score: Score, is_half_over: Bool) -> Ending? {
  half = now.half
  is_bottom = half.batting == :home
  is_inning_over = is_bottom and is_half_over
  is_last = is_last_inning(rules, now)

  // A team can't win until the other has had its turn in this inning.
  if is_bottom or is_half_over {
    if is_last and score.home > score.away {
      return if is_bottom {
        :walk_off
      } else if now.announced == :no {
        :played_out
      } else {
        :time_limit
      }
    }

    if has_mercy_lead(rules, half.inning, score.home, score.away) { return :mercy }
  }

  if is_inning_over {
    if now.announced != :no { return :time_limit }  // Even a tie stands.
    if is_last and score.away > score.home { return :played_out }
    if has_mercy_lead(rules, half.inning, score.away, score.home) { return :mercy }
    if rules.extra_innings is some(extra) and half.inning >= rules.innings + extra {
      return :played_out
    }
  }

  none
}

// Says whether `later` is the first pitch of the half-inning that follows `half`.
spec fn opens_next_half(rules: Rules, half: HalfInning, later: Situation) -> Bool {
  later.half.batting != half.batting
    and later.half.inning == half.inning + (if half.batting == :home { 1 } else { 0 })
    and later.half_runs == 0
    and later.diamond.outs == 0
    and if later.half.inning > rules.innings {
      plays.parse_bases(rules.extra_innings_bases) == later.diamond.bases
    } else {
      later.diamond.bases == 0
    }
}

// Says whether the home team is batting, and has won once it has `runs` more runs.
spec fn wins_with(rules: Rules, now: Situation, runs: Int) -> Bool {
  home = now.score.home + runs
  now.half.batting == :home
    and ((is_last_inning(rules, now) and home > now.score.away)
      or has_mercy_lead(rules, now.half.inning, home, now.score.away))
}

// Says whether `runs` is how many count, of the `allowed` that came home within the cap.
spec fn is_right_count(rules: Rules, now: Situation, kind: Kind, allowed: Int, runs: Int) -> Bool {
  if kind == :home_run or not wins_with(rules, now, allowed) { return runs == allowed }
  0 <= runs <= allowed
    and wins_with(rules, now, runs)
    and (runs == 0 or not wins_with(rules, now, runs - 1))
}

// Says whether no smaller lead than this would end the game in the bottom of this inning.
pub spec fn is_least_lead(rules: Rules, now: Situation, lead: Int) -> Bool {
  if is_last_inning(rules, now) { return lead == 1 }
  every rule in rules.mercy {
    if rule.after_inning <= now.half.inning { lead <= rule.lead }
  }
}

// Says whether `score` and `next` are just what the rules make of this play.
pub spec fn is_by_the_book(
  rules: Rules,
  now: Situation,
  kind: Kind,
  move: Move,
  score: Score,
  next: Next,
) -> Bool {
  cap = limit(rules, now)
  is_capped = cap is some(most) and now.half_runs + move.runs >= most
  allowed = if is_capped and cap is some(most) { max(most - now.half_runs, 0) } else { move.runs }
  runs = score.away + score.home - now.score.away - now.score.home
  outs = now.diamond.outs + move.outs
  is_half_over = outs >= 3 or is_capped
  ending = verdict(rules, now, score, is_half_over)

  is_right_count(rules, now, kind, allowed, runs)
    and score.away == now.score.away + (if now.half.batting == :away { runs } else { 0 })
    and score.home == now.score.home + (if now.half.batting == :home { runs } else { 0 })
    and match next {
      :over(how) => ending == how
      :next_half(later) => ending is none
        and is_half_over
        and later.score == score
        and later.announced == now.announced
        and opens_next_half(rules, now.half, later)
      :same_half(later) => ending is none
        and not is_half_over
        and later.score == score
        and later.announced == now.announced
        and later.half == now.half
        and later.half_runs == now.half_runs + runs
        and later.diamond.outs == outs
        and later.diamond.bases == move.bases
    }
}

// Says whether `made` is just what the rules make of announcing the last inning, when the game
// would have gone on to `next`.
pub spec fn is_announced_by_the_book(rules: Rules, next: Next, made: Announcement) -> Bool {
  :same_half(now) | :next_half(now) = next else return false
  has_started = next is :same_half(_) or now.half.batting == :home
  has_won = now.half.batting == :home and now.score.home > now.score.away
  later = Situation { ..now, announced: if has_started { :during_inning } else { :before_inning } }

  now.announced == :no
    and made.half == now.half
    and made.lifts_cap == (limit(rules, now) is not none and limit(rules, later) is none)
    and match made.next {
      :over(how) => has_won and how == :time_limit
      :same_half(resumed) => not has_won and next is :same_half(_) and resumed == later
      :next_half(resumed) => not has_won and next is :next_half(_) and resumed == later
    }
}
