// Replays a scorer's entries under the league's rules, to get a whole game or a reason to refuse
// it.
import unicode
import ./league { Announcement, Ending, HalfInning, Next, Rules, Score, Side, Situation }
import ./plays { Bases, Impossibility, Kind, Move, OutsMade, PlayRuns }

// A name is empty if the scorer didn't give it.
pub data Players { batter: Text = "", runner: Text = "", pitcher: Text = "", fielder: Text = "" }

// A play as a scorer writes it, with the outs and the bases as they were afterward.
pub data Entry {
  half: HalfInning,
  kind: Kind,
  outs: OutsMade,
  bases: Bases,
  runs: PlayRuns,
  players: Players = Players {},
}

// A call or an announcement as a scorer writes it, which is just where the game stood. Any of that
// may be left out.
pub data UmpireEntry {
  inning: league.Positive? = none,
  batting: Side? = none,
  outs: OutsMade? = none,
  bases: Bases? = none,
  runs: PlayRuns? = none,
}

fn UmpireEntry.fits(self, half: HalfInning, outs: Int, bases: Bases) -> Bool {
  (@inning is none or @inning == half.inning)
    and (@batting is none or @batting == half.batting)
    and (@outs is none or @outs == outs)
    and (@bases is none or @bases == bases)
    and @runs is none | some(0)
}

// `runs` is how many of the move's runs counted, and `score` includes them. `next` is where the
// play left the game, before any `announcement` that followed it.
pub data Play {
  before: Situation,
  kind: Kind,
  move: Move,
  players: Players,
  runs: Size,
  score: Score,
  next: Next,
  announcement: Announcement? = none,
}

pub data Teams { away: Text, home: Text }

pub fn Teams.of(self, side: Side) -> Str {
  if side == :away { @away } else { @home }
}

pub fn Teams.side_of(self, name: Str) -> Side? {
  Side.all.first_where(side => unicode.name_key(@of(side)) == unicode.name_key(name))
}

pub type Refusal =
  | impossible(Impossibility)
  | wrong_half(expected: HalfInning)
  | outs_went_down
  | already_over(Score)
  | not_started
  | called_elsewhere(last: HalfInning)
  | announced_too_soon
  | announced_twice
  | announced_elsewhere(expected: HalfInning)
  | not_over

pub fn Refusal.message(self) -> Text {
  match self {
    :impossible(why) => why.message
    :wrong_half(expected) => "by the league's rules, the game is in the {expected.label()}"
    :outs_went_down => "there are fewer outs than before this play"
    :already_over(score) => "the game was already over, at {score.away}-{score.home}"
    :not_started => "a game can't be called before its first play"
    :called_elsewhere(last) => "a `called` row can't add runs or differ from the last play, in the {last.label()}. Add any missing plays, or leave its cells blank"
    :announced_too_soon => "the last inning can't be announced before a game's first play"
    :announced_twice => "this game's last inning has already been announced"
    :announced_elsewhere(expected) => "a `last_inning` row can't add runs or differ from where the next play would start, in the {expected.label()}. Add any missing plays, or leave its cells blank"
    :not_over => "the game isn't over. If it was stopped here, add a row whose play is `called`"
  }
}

spec fn runs_for(played: [Play], side: Side) -> Int {
  played.sum(play => if play.before.half.batting == side { play.runs } else { 0 })
}

spec fn runs_in(played: [Play], half: HalfInning) -> Int {
  played.sum(play => if play.before.half == half { play.runs } else { 0 })
}

spec fn position(half: HalfInning) -> Int {
  2 * half.inning + if half.batting == :home { 1 } else { 0 }
}

// Says whether a play could have happened, and did to the game just what the rules say.
spec fn is_lawful(rules: Rules, play: Play) -> Bool {
  play.before.diamond.impossibility(play.kind, play.move) is none
    and league.is_by_the_book(rules, play.before, play.kind, play.move, play.score, play.next)
    and if play.announcement is some(made) {
      league.is_announced_by_the_book(rules, play.next, made)
    }
}

// Returns where the game stood after a play and any announcement that followed it.
pub spec fn left_at(play: Play) -> Next {
  if play.announcement is some(made) { made.next } else { play.next }
}

spec fn leads_to(next: Next, now: Situation) -> Bool {
  next is :same_half(later) | :next_half(later) and later == now
}

// Says whether the plays start at the first pitch, and each starts where the one before left off.
spec fn is_in_sequence(played: [Play]) -> Bool {
  (played.is_empty() or league.is_first_pitch(played[0].before))
    and every index in 1..played.size { leads_to(left_at(played[index - 1]), played[index].before) }
}

// Says whether no play is in a later inning than one that was announced as the last.
spec fn stops_as_announced(played: [Play]) -> Bool {
  every play in played {
    if play.announcement is some(made) {
      every other in played { other.before.half.inning <= made.half.inning }
    }
  }
}

// Says whether the plays before an announcement were all made as if none would come.
spec fn is_unforeseen(played: [Play]) -> Bool {
  every index, play in played {
    if play.announcement is not none {
      every earlier in 0..=index { played[earlier].before.announced == :no }
    }
  }
}

// Says whether all the plays of an inning, by either team, were made under the same cap.
spec fn has_fair_caps(rules: Rules, played: [Play]) -> Bool {
  every a in played {
    every b in played {
      if a.before.half.inning == b.before.half.inning {
        league.limit(rules, a.before) == league.limit(rules, b.before)
      }
    }
  }
}

// Says whether `now` knows of just what has been announced, and has the cap of its inning so far.
spec fn keeps_announcement(rules: Rules, played: [Play], now: Situation) -> Bool {
  every play in played {
    (if now.announced == :no { play.before.announced == :no and play.announcement is none })
      and (if play.announcement is some(made) { made.half.inning == now.half.inning })
      and if play.before.half.inning == now.half.inning {
        league.limit(rules, play.before) == league.limit(rules, now)
      }
  }
}

// A game that's still being read.
pub type Scorebook { pub readonly rules: Rules, plays: List<Play>, score: Score, next: Next }
  // No half-inning counts more runs than its cap.
  claim every play in @plays {
    if league.limit(@rules, play.before) is some(cap) { runs_in(@plays, play.before.half) <= cap }
  }
  claim @score.away == runs_for(@plays, :away) and @score.home == runs_for(@plays, :home)
  claim if @next is :same_half(now) | :next_half(now) {
    now.score == @score
      and now.half_runs == runs_in(@plays, now.half)
      and every play in @plays { position(play.before.half) <= position(now.half) }
  }
  claim if @next is :next_half(now) {
    every play in @plays { position(play.before.half) < position(now.half) }
  }
  claim if @next is :same_half(now) | :next_half(now) { keeps_announcement(@rules, @plays, now) }
  claim if @plays.last() is some(last) {
    last.score == @score
      and (left_at(last) == @next or (@next == :over(:called) and left_at(last) is not :over(_)))
  } else {
    @next is :next_half(now) and league.is_first_pitch(now)
  }
  claim every play in @plays { is_lawful(@rules, play) }
  claim is_in_sequence(@plays)
  claim stops_as_announced(@plays) and is_unforeseen(@plays) and has_fair_caps(@rules, @plays)

// A game that has ended. Only these are charted or learned from.
pub type Game {
  pub readonly rules: Rules,
  pub readonly id: Text,
  pub readonly teams: Teams,
  pub readonly plays: List<Play>,
  pub readonly score: Score,
  pub readonly ending: Ending,
}
  claim @plays.size > 0
  claim every play in @plays { is_lawful(@rules, play) }
  claim is_in_sequence(@plays)
  claim stops_as_announced(@plays) and is_unforeseen(@plays) and has_fair_caps(@rules, @plays)
  // The final score is the runs that counted, and a game that wasn't called ends on its last play
  // or the announcement after it.
  claim @score.away == runs_for(@plays, :away) and @score.home == runs_for(@plays, :home)
  claim if @plays.last() is some(last) {
    last.score == @score and @ending == if left_at(last) is :over(how) { how } else { :called }
  }
  // Except on a home run, a home team that ends the game while it's batting wins by the least lead
  // that ends it. When the umpire ends it, by a call or an announcement, the lead stays as it was.
  claim if @plays.last() is some(last) and last.next is :over(_) and @score.home > @score.away {
    last.before.half.batting == :away
      or last.kind == :home_run
      or league.is_least_lead(@rules, last.before, @score.home - @score.away)
  }

pub fn Scorebook.new(rules: Rules) -> Scorebook {
  claim result.rules == rules and result.plays.is_empty()

  Scorebook { rules, plays: [], score: Score {}, next: :next_half(rules.first_pitch()) }
}

fn Scorebook.situation(self) -> Situation {
  match @next {
    :same_half(now) | :next_half(now) => now
    :over(_) => fail Refusal.already_over(@score)
  }
}

pub fn Scorebook.add(edit self, entry: Entry) {
  // An entry is accepted just when it's a possible play in the half-inning that the game is in.
  claim succeeds
    == (old @next is :same_half(now) | :next_half(now)
      and entry.half == now.half
      and entry.outs >= now.diamond.outs
      and now.diamond.impossibility(entry.kind, Move {
        outs: entry.outs - now.diamond.outs,
        bases: entry.bases,
        runs: entry.runs,
      }) is none)

  // It's kept as it was written, and one that's refused leaves no trace.
  claim if succeeds {
    @plays.last() is some(play)
      and @plays == old @plays + [play]
      and play.kind == entry.kind
      and play.players == entry.players
      and play.before.diamond.outs + play.move.outs == entry.outs
      and play.move.bases == entry.bases
      and play.move.runs == entry.runs
      and play.announcement is none
  } else {
    identical(self, old self)
  }

  before = @situation()
  if entry.half != before.half { fail Refusal.wrong_half(before.half) }
  outs = OutsMade.of(entry.outs - before.diamond.outs) else fail Refusal.outs_went_down
  move = Move { outs, bases: entry.bases, runs: entry.runs }
  if before.diamond.impossibility(entry.kind, move) is some(why) { fail Refusal.impossible(why) }

  (score, next) = @rules.after(before, entry.kind, move)
  runs = score.of(before.half.batting) - @score.of(before.half.batting)
  @plays.push(Play { before, kind: entry.kind, move, players: entry.players, runs, score, next })
  @score = score
  @next = next
}

// Makes the inning of the next play the game's last, as an umpire does when time runs short.
pub fn Scorebook.announce(edit self, entry: UmpireEntry = UmpireEntry {}) {
  // It's accepted just when the game is under way with no announcement, and it fits the next play.
  claim succeeds
    == (old @next is :same_half(now) | :next_half(now)
      and not (old @plays).is_empty()
      and now.announced == :no
      and entry.fits(now.half, now.diamond.outs, now.diamond.bases))

  // It takes back no run and changes no play, and one that's refused leaves no trace.
  spec last = (old @plays).size - 1
  claim if succeeds {
    @score == old @score
      and @plays.size == last + 1
      and @plays[..last] == (old @plays)[..last]
      and @plays[last].announcement is not none
      and Play { ..@plays[last], announcement: none } == (old @plays)[last]
  } else {
    identical(self, old self)
  }

  now = @situation()
  if @plays.is_empty() { fail Refusal.announced_too_soon }
  if now.announced != :no { fail Refusal.announced_twice }
  if not entry.fits(now.half, now.diamond.outs, now.diamond.bases) {
    fail Refusal.announced_elsewhere(now.half)
  }

  made = @rules.announcement(@next)
  @plays[@plays.size - 1].announcement = made
  @next = made.next
}

// Ends the game as it stands, as an umpire does for time, rain or darkness.
pub fn Scorebook.call(edit self, entry: UmpireEntry = UmpireEntry {}) {
  now = @situation()
  last = @plays.last() else fail Refusal.not_started

  // Between half-innings, a scorer may write either the one that ended or the one that was next.
  if not entry.fits(last.before.half, last.before.diamond.outs + last.move.outs, last.move.bases)
      and not entry.fits(now.half, now.diamond.outs, now.diamond.bases) {
    fail Refusal.called_elsewhere(last.before.half)
  }

  @next = :over(:called)
}

pub fn Scorebook.finish(take self, id: Str, teams: Teams) -> Game {
  claim succeeds == (old @next is :over(_))
  claim if succeeds { result.plays == old @plays and result.rules == old @rules }

  :over(ending) = @next else fail Refusal.not_over
  if @plays.is_empty() { fail Refusal.not_started }
  Game { rules: @rules, id, teams, plays: @plays, score: @score, ending }
}

pub fn Game.last_half(self) -> HalfInning { @plays[@plays.size - 1].before.half }

// Returns a line such as "Otters 9, Herons 8", with the winner first.
pub fn Game.final_score(self) -> Text {
  first: Side = if @score.lead() > 0 { :home } else { :away }
  second = first.other()
  "{@teams.of(first)} {@score.of(first)}, {@teams.of(second)} {@score.of(second)}"
}

pub fn Game.how_it_ended(self) -> Text {
  inning = league.ordinal(@last_half().inning)
  match @ending {
    :played_out => @last_half().inning.with_noun("inning", "innings")
    :walk_off => "walk-off in the {inning}"
    :mercy => "mercy rule in the {inning}"
    :time_limit => "time limit in the {inning}"
    :called => "called in the {inning}"
  }
}
