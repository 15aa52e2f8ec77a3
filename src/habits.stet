// Learns what happens next in this league, from each arrangement of outs and runners.
//
// A situation's own plays are mixed with some borrowed ones, so its own count for more as there
// come to be more of them. It borrows from the same runners with other outs. Those plays are mixed
// in the same way with the kinds of play made with other runners on, and those with a rough guess.
import ./games { Game, Play }
import ./plays { Diamond, Kind, Move }
import ./textbook

// A situation that has been seen this many times relies half on its own plays.
const borrowed_plays = 40.0

// This many games that went on are added to each inning's, so one rainy day doesn't make a habit.
const borrowed_games = 5

// How often each move is made.
pub type Weights = Map<Move, F64>

// For each inning, the chance that a game is called after it, and that it's announced as the last.
// An inning for which that has never happened is left out.
data Umpiring { calls: Map<Int, F64>, announcements: Map<Int, F64> }

pub type Habits { chances: Map<Diamond, Weights>, umpiring: Umpiring }

data Sighting { diamond: Diamond, kind: Kind, move: Move }

// Returns the chance of each next move. They add up to 1.
pub fn Habits.next_moves(self, diamond: Diamond) -> read Weights {
  @chances.get(diamond) else panic("every diamond has been learned")
}

// Returns the chance that a game which is still in doubt is called after this inning.
pub fn Habits.call_chance(self, inning: Int) -> F64 { @umpiring.calls.get(inning) else 0.0 }

// Returns the chance that this inning, if it's reached, is announced as the last before it starts.
pub fn Habits.announcement_chance(self, inning: Int) -> F64 {
  @umpiring.announcements.get(inning) else 0.0
}

// Says whether the rules would have the game go on after this play, with its result still in doubt.
fn is_in_doubt_after(game: Game, play: Play) -> Bool {
  play.next is :same_half(now) | :next_half(now) and not game.rules.is_out_of_reach(now)
}

// What an umpire does about the inning after this one.
type Decision = call | announce | go_on

// How many games had each decision after one inning.
data Tally { called: Int = 0, announced: Int = 0, went_on: Int = 0 }

// Returns what the umpire did after the play at `index`, supposing that it didn't end the game, or
// none if its inning simply carried on. A call or an announcement during an inning counts as a call
// after it, since either way there's no next one.
fn decision_after(game: Game, index: Size) -> Decision? {
  play = game.plays[index]
  inning = play.before.half.inning
  if play.announcement is some(made) {
    return if made.half.inning > inning { :announce } else { :call }
  }

  following = game.plays.get(index + 1) else return :call
  if following.before.half.inning > inning { :go_on } else { none }
}

// Counts the decisions after each inning. A game that's out of reach doesn't count either way,
// since a league may stop those and still play every close game out.
fn tally_decisions(season: [Game]) -> Map<Int, Tally> {
  var tallies = Map<Int, Tally>()
  for game in season {
    for index, play in game.plays {
      if decision_after(game, index) is some(decision) and is_in_doubt_after(game, play) {
        edit tally = tallies.get_or_insert(play.before.half.inning, Tally {})
        match decision {
          :call => tally.called += 1
          :announce => tally.announced += 1
          :go_on => tally.went_on += 1
        }
      }

      if play.announcement is not none { break }  // Nothing after it counts, not even a call.
    }
  }

  tallies
}

fn learn_umpiring(season: [Game]) -> Umpiring {
  var umpiring = Umpiring { calls: Map(), announcements: Map() }
  for inning, tally in tally_decisions(season) {
    reached_next = tally.announced + tally.went_on + borrowed_games
    if tally.called > 0 {
      umpiring.calls[inning] = F64(tally.called) / F64(tally.called + reached_next)
    }

    if tally.announced > 0 {
      umpiring.announcements[inning + 1] = F64(tally.announced) / F64(reached_next)
    }
  }

  umpiring
}

// Adds a move that was made in some other situation.
fn add_borrowed(edit weights: Weights, diamond: Diamond, move: Move, count: Int) {
  // If it would be the third out here, the runs that came with it usually wouldn't count.
  fitted = if diamond.is_ended_by(move) {
    Move { outs: 3 - diamond.outs, bases: 0, runs: 0 }
  } else {
    move
  }

  weights.get_or_insert(fitted, 0.0) += F64(count)
}

fn add_textbook(edit weights: Weights, diamond: Diamond, kind: Kind, count: Int) {
  if textbook.move(kind, diamond.bases) is some(move) {
    add_borrowed(edit weights, diamond, move, count)
  }
}

fn shares(take weights: Weights) -> Weights {
  total = weights.values().sum()
  for _, edit weight in weights { weight /= total }
  weights
}

fn mix(take counts: Weights, borrowed: Weights) -> Weights {
  for move, chance in borrowed { counts.get_or_insert(move, 0.0) += chance * borrowed_plays }
  shares(counts)
}

fn learn_diamond(diamond: Diamond, sightings: Map<Sighting, Int>) -> Weights {
  var own = Weights(), other_outs = Weights(), other_runners = Weights(), guess = Weights()
  for seen, count in sightings {
    if seen.diamond == diamond {
      own.get_or_insert(seen.move, 0.0) += F64(count)
    } else if seen.diamond.bases != diamond.bases {
      // Plays with the bases empty would make steals and wild pitches look rarer than they are.
      if seen.diamond.bases != 0 { add_textbook(edit other_runners, diamond, seen.kind, count) }
    } else if seen.diamond.is_ended_by(seen.move) and not diamond.is_ended_by(seen.move) {
      // A third out doesn't show where the runners would have gone.
      add_textbook(edit other_outs, diamond, seen.kind, count)
    } else {
      add_borrowed(edit other_outs, diamond, seen.move, count)
    }
  }

  for (kind, count) in textbook.typical_plays { add_textbook(edit guess, diamond, kind, count) }
  mix(own, mix(other_outs, mix(other_runners, shares(guess))))
}

pub fn learn(season: [Game]) -> Habits {
  var sightings = Map<Sighting, Int>()
  for game in season {
    for play in game.plays {
      sightings.increment(Sighting {
        diamond: play.before.diamond,
        kind: play.kind,
        move: play.move,
      })
    }
  }

  chances = Map.of(plays.all_diamonds(), diamond => (diamond, learn_diamond(diamond, sightings)))
  Habits { chances, umpiring: learn_umpiring(season) }
}
