// Chooses the swings that get a caption, and words each one.
part captions_terms

import ./games { Play, Players }
import ./league { Side }
import ./plays { Kind }
import ./story { Step }

pub const most_captions = 5

// `index` is the step's position in the line, and `rank` is 1 for the largest swing.
pub data Caption { index: Size, rank: Int, sentences: List<Text> }

// Returns the positions of the largest swings, largest first. Of two equal ones, the earlier leads.
fn largest(sizes: [Int]) -> List<Int> {
  claim result.size <= 5
  claim every index in result { 0 <= index < sizes.size and sizes[index] > 0 }
  claim every a in 0..result.size {
    every b in a + 1..result.size {
      sizes[result[a]] > sizes[result[b]]
        or (sizes[result[a]] == sizes[result[b]] and result[a] < result[b])
    }
  }

  claim every index, size in sizes {
    if size > 0 and not result.has(index) {
      result.size == 5 and every chosen in result { sizes[chosen] >= size }
    }
  }

  var order = List.filled_by(sizes.size, index => index).filter(index => sizes[index] > 0)
  order.sort_by(index => -sizes[index])
  order.truncate(most_captions)
  order
}

pub table Role | is_on_batting_team: Bool {
  batter       | true
  runner       | true
  pitcher      | false
  fielder      | false
}

// Says who may be named for this kind of play, and what they did. A mistake has nobody.
table praise(kind: Kind) -> (Role, Str)? {
  :single          => (:batter, "singles")
  :double          => (:batter, "doubles")
  :triple          => (:batter, "triples")
  :home_run        => (:batter, "hits a home run")
  :walk            => (:batter, "draws a walk")
  :sacrifice       => (:batter, "comes through with a sacrifice")
  :steal           => (:runner, "steals a base")
  :strikeout       => (:pitcher, "pitches a strikeout")
  :groundout       => (:fielder, "gets the out")
  :flyout          => (:fielder, "makes the catch")
  :batter_out      => (:fielder, "gets the out")
  :fielders_choice => (:fielder, "gets a runner out")
  :caught_stealing => (:fielder, "stops a steal")
  :pickoff         => (:fielder, "picks a runner off")
  :runner_out      => (:fielder, "gets a runner out")
  :intentional_walk or :hit_by_pitch or :interference or :error => none
  :wild_pitch or :passed_ball or :balk or :advance_on_error or :advance => none
}

table unnamed(kind: Kind) -> Str {
  :single           => "A single"
  :double           => "A double"
  :triple           => "A triple"
  :home_run         => "A home run"
  :walk             => "A walk"
  :intentional_walk => "An intentional walk"
  :hit_by_pitch     => "A batter is hit by a pitch"
  :interference     => "A batter reaches on interference"
  :error            => "A batter reaches on an error"
  :fielders_choice  => "A fielder's choice"
  :sacrifice        => "A sacrifice"
  :strikeout        => "A strikeout"
  :groundout        => "A groundout"
  :flyout           => "A fly ball is caught"
  :batter_out       => "The batter is out"
  :steal            => "A stolen base"
  :wild_pitch       => "A wild pitch"
  :passed_ball      => "A passed ball"
  :balk             => "A balk"
  :advance_on_error => "An error lets a runner move up"
  :advance          => "A runner moves up"
  :caught_stealing  => "A runner is caught stealing"
  :pickoff          => "A pickoff"
  :runner_out       => "A runner is out"
}

fn name_of(players: Players, role: Role) -> Str {
  match role {
    :batter => players.batter
    :runner => players.runner
    :pitcher => players.pitcher
    :fielder => players.fielder
  }
}

pub data Credit { role: Role, name: Str, deed: Str }

// Returns the player who did something well on this play, if the scorer named them. This goes by
// the record alone, whatever the play did to the chances.
pub fn credit(play: Play) -> Credit? {
  (role, deed) = try praise(play.kind)
  went_well = match role {
    :batter => true
    :runner => play.move.outs == 0  // Otherwise this may be the runner who was out.
    :pitcher | :fielder => play.move.outs > 0
  }

  name = name_of(play.players, role)
  if went_well and not name.is_empty() { Credit { role, name, deed } } else { none }
}

// Returns the one player whom a caption may name, and what they did. `gain` is how much the play
// added to the batting team's chance.
fn hero(play: Play, gain: Int) -> (Str, Str)? {
  // Whoever is named helped their own team, by a hit, a walk, a sacrifice, a steal or an out.
  spec who = play.players
  spec made_out = gain < 0 and play.move.outs > 0
  claim if result is some((name, _)) {
    match play.kind {
      :single | :double | :triple | :home_run | :walk | :sacrifice =>
        name == who.batter and gain > 0
      :steal => name == who.runner and gain > 0 and play.move.outs == 0
      :strikeout => name == who.pitcher and made_out
      :groundout | :flyout | :batter_out | :fielders_choice | :caught_stealing | :pickoff
        | :runner_out => name == who.fielder and made_out
      else => false
    }
  }

  Credit { role, name, deed } = try credit(play)
  helped_own_team = if role.is_on_batting_team { gain > 0 } else { gain < 0 }
  if helped_own_team { (name, deed) } else { none }
}

table runners_sentence(bases: plays.Bases) -> Str {
  0 => "Nobody on"
  1 => "Runner on first"
  2 => "Runner on second"
  3 => "Runners on first and second"
  4 => "Runner on third"
  5 => "Runners on first and third"
  6 => "Runners on second and third"
  7 => "Bases loaded"
}

// Says where a play left the game, unless its runs are news enough.
fn aftermath(play: Play) -> Text? {
  match play.next {
    :over(:walk_off) => "It's a walk-off!"
    :over(:mercy) => "The mercy rule ends it."
    :over(_) => "That's the game."
    :next_half(_) if not play.before.diamond.is_ended_by(play.move) => "That's the run cap."
    :next_half(_) => "That's three outs."
    :same_half(_) if play.runs > 0 => none
    :same_half(now) =>
      "{runners_sentence(now.diamond.bases)}, {["no", "one", "two"][now.diamond.outs]} out."
  }
}

fn describe(play: Play, gain: Int) -> List<Text> {
  var sentences = List<Text>()
  sentences.push(match hero(play, gain) {
    some((name, deed)) => "{name} {deed}."
    none => "{unnamed(play.kind)}."
  })

  if play.move.outs == 2 { sentences.push("Double play.") }
  if play.move.outs == 3 { sentences.push("Triple play!") }
  if play.move.outs == 1
      and not play.kind.needs_out
      and play.kind is not :strikeout | :sacrifice | :fielders_choice {
    sentences.push("A runner is out.")
  }

  if play.runs == 1 { sentences.push("A run scores.") }
  if play.runs > 1 { sentences.push("{play.runs} runs score.") }
  if aftermath(play) is some(sentence) { sentences.push(sentence) }
  sentences
}

fn wording(step: Step, side: Side) -> List<Text> {
  match step.cause {
    :play(play) =>
      describe(play, if play.before.half.batting == side { step.swing() } else { -step.swing() })
    :continued => ["Play goes on.", "There's time for another inning."]
    :announced(made) if made.next is :over(_) => [
      "The last inning is announced.",
      "That's the game.",
    ]
    :announced(made) if made.lifts_cap => ["The last inning is announced.", "There's no run cap."]
    :announced(_) => ["The last inning is announced."]
    :called => ["The game is called.", "The score stands."]
  }
}

// Returns the captions for `side`'s line, largest swing first.
pub fn choose(steps: [Step], side: Side) -> List<Caption> {
  // A swing goes without a caption only if five others have one, and none of those is smaller.
  claim every index, step in steps {
    if step.after != step.before and not result.any(caption => caption.index == index) {
      result.size == 5 and every caption in result {
        (steps[caption.index].after - steps[caption.index].before).abs()
          >= (step.after - step.before).abs()
      }
    }
  }

  claim every a in 0..result.size {
    every b in a + 1..result.size { result[a].index != result[b].index }
  }

  // They're ranked from the largest down, and each is on a step that moved the line.
  claim every place, caption in result {
    caption.rank == place + 1
      and place < 5
      and caption.index < steps.size
      and steps[caption.index].after != steps[caption.index].before
  }

  claim every a in 0..result.size {
    every b in a + 1..result.size { outranks(steps, result[a].index, result[b].index) }
  }

  // No child is named for a mistake: a caption reads just as it would if the scorer had written no
  // name but that of a player who did something well.
  claim every caption in result {
    caption.sentences == wording(redacted(steps[caption.index], side), side)
  }

  chosen = largest(steps.map(step => step.swing().abs()))
  List.filled_by(chosen.size, place => {
    Caption {
      index: chosen[place],
      rank: place + 1,
      sentences: wording(steps[chosen[place]], side),
    }
  })
}
