// Plays made-up youth games for the tests. It umpires them itself, and calls none of the program's
// rules, so that the two can be compared.
import random
import ./games { Game }
import ./league { Rules }
import ./scorer

pub const youth_rules = Rules {
  innings: 6,
  run_cap: 5,
  uncapped_from: 6,
  mercy: [league.Mercy { lead: 15, after_inning: 3 }, league.Mercy { lead: 10, after_inning: 4 }],
  extra_innings: 1,
  extra_innings_bases: "2",
}

// The chances of a walk in a turn at bat, of a call after the 4th or a later inning, and of
// announcing the last inning: early, before one starts, or late, before any other play.
pub data Style {
  walks: F64 = 0.2,
  calls: F64 = 0.0,
  announces_early: F64 = 0.0,
  announces_late: F64 = 0.0,
}

pub const often_called = Style { calls: 0.3 }

// A league whose games end in every way that there is.
pub const hurried = Style { calls: 0.3, announces_early: 0.15, announces_late: 0.01 }

// `games` are what the program makes of `csv`, and the rest is what this umpire made of the same
// plays. `finals` has each game's away and home runs, and `line_scores` each team's in every
// half-inning that it batted in.
pub data Season {
  csv: Text,
  games: List<Game>,
  finals: List<(Int, Int)>,
  line_scores: List<[List<Int>; 2]>,
}

table Club | title: Str | roster: Str {
  otters   | "Otters"   | "Maya Theo Priya Jonah Luz Kenji Ada Omar Wren"
  herons   | "Herons"   | "Sam Noor Felix Imani Cal Rosa Dev Tess Hugo"
  foxes    | "Foxes"    | "Zoe Mateo Ivy Eli Anya Kofi June Ravi Beck"
  comets   | "Comets"   | "Nia Owen Mei Luca Skye Amir Bea Finn Yara"
}

fn Club.player(self, number: Int) -> Text { @roster.words().list()[number % 9] }

// `bases` has the runners' names from first to third, and "" for an empty base.
type Field { outs: Int = 0, bases: List<Text> = ["", "", ""], runs: Int = 0, runner: Text = "" }

// Moves every runner up, and then puts the batter, if there is one, on the base of that number.
fn Field.advance(edit self, steps: Int, batter: Str = "", reaches: Int = 1) {
  for from in reverse 0..3 {
    name = replace(edit @bases[from], "")
    if name.is_empty() { continue }
    if from + steps > 2 { @runs += 1 } else { @bases[from + steps] = name }
  }

  if batter.is_empty() { return }
  if reaches > 3 { @runs += 1 } else { @bases[reaches - 1] = batter }
}

fn Field.force(edit self, batter: Str) {
  var pushed: Text = batter
  for edit name in @bases {
    swap(edit name, edit pushed)
    if pushed.is_empty() { return }
  }

  @runs += 1
}

// Returns the name of a play between pitches, if there is one.
fn Field.run_bases(edit self, edit rng: random.Rng) -> Text? {
  lead = try @bases.find_last_where(name => not name.is_empty())
  roll = rng.float()
  if roll < 0.08 {
    @advance(1)
    return if roll < 0.05 { "wild_pitch" } else { "passed_ball" }
  }

  if lead == 2 or roll > 0.2 { return none }
  @runner = replace(edit @bases[lead], "")
  if roll > 0.18 {
    @outs += 1
    return "caught_stealing"
  }

  @bases[lead + 1] = @runner
  "steal"
}

fn Field.bat(edit self, edit rng: random.Rng, batter: Str, style: Style) -> Text {
  if rng.chance(style.walks) {
    @force(batter)
    return if rng.chance(0.12) { "hit_by_pitch" } else { "walk" }
  }

  (name, reaches) = match rng.below(100) {
    0..=27 => ("strikeout", 0)
    28..=49 => ("groundout", 0)
    50..=63 => ("flyout", 0)
    64..=71 => ("error", 1)
    72..=90 => ("single", 1)
    91..=96 => ("double", 2)
    97..=98 => ("triple", 3)
    else => ("home_run", 4)
  }

  if reaches > 0 {
    @advance(reaches + rng.below(2), batter, reaches)
    return name
  }

  @outs += 1
  if name == "groundout" and @outs < 3 {
    if not @bases[0].is_empty() and rng.chance(0.1) {
      @bases[0] = ""
      @outs += 1
    }

    if @outs < 3 { @advance(1) }
  }

  name
}

// `clubs`, `score`, `line_score` and `turns` have the away team and then the home team.
type Match {
  id: Text,
  clubs: [Club; 2],
  score: [Int; 2] = [0, 0],
  line_score: [List<Int>; 2] = [[], []],
  turns: [Int; 2] = [0, 0],
  csv: Text = "",
  is_announced: Bool = false,
  is_uncapped: Bool = false,
}

fn Match.write(edit self, cells: Str) {
  @csv.add("{@id},{@clubs[0].title},{@clubs[1].title},{cells}\n")
}

// Announces the last inning with this chance, and says whether it did.
fn Match.may_announce(edit self, edit rng: random.Rng, chance: F64) -> Bool {
  // A league that never announces draws nothing, so that its seeds keep their games.
  if @is_announced or chance == 0.0 or not rng.chance(chance) { return false }
  @is_announced = true
  @write(",,last_inning,,,,,,,")
  true
}

fn Match.has_won(self, team: Int, inning: Int, rules: Rules) -> Bool {
  margin = @score[team] - @score[1 - team]
  ((inning >= rules.innings or @is_announced) and margin > 0)
    or rules.mercy.any(rule => rule.after_inning <= inning and rule.lead <= margin)
}

fn Match.play_half(
  edit self,
  edit rng: random.Rng,
  inning: Int,
  team: Int,
  rules: Rules,
  style: Style,
) {
  var field = Field {}, allowed = rules.run_cap else 1_000_000
  if rules.uncapped_from is some(first) and first <= inning { allowed = 1_000_000 }
  if @is_uncapped { allowed = 1_000_000 }
  if inning > rules.innings {
    for digit in rules.extra_innings_bases.bytes {
      field.bases[Int(digit - '1')] = @clubs[team].player(@turns[team] + 9 - Int(digit - '0'))
    }
  }

  while field.outs < 3 and allowed > 0 and not (team == 1 and @has_won(1, inning, rules)) {
    has_started = team == 1 or @line_score[0].size == inning
    if has_started and @may_announce(edit rng, style.announces_late) { continue }

    field.runs = 0
    field.runner = ""
    batter = @clubs[team].player(@turns[team])
    play = field.run_bases(edit rng) else {
      @turns[team] += 1
      field.bat(edit rng, batter, style)
    }

    // The runners cross the plate one at a time, and only a home run outlasts the game.
    @line_score[team].grow_to(inning, 0)
    for _ in 0..min(field.runs, allowed) {
      if team == 1 and play != "home_run" and @has_won(1, inning, rules) { break }
      @score[team] += 1
      @line_score[team][inning - 1] += 1
    }

    allowed -= field.runs

    half = if team == 0 { "top" } else { "bottom" }
    bases =
      [1, 2, 3].filter(base => not field.bases[base - 1].is_empty()).map(base => "{base}").join("")
    pitcher = @clubs[1 - team].player((inning - 1) / 2)
    is_fielded = play is "groundout" | "flyout" | "error" | "passed_ball" | "caught_stealing"
    fielder: Text = if is_fielded { @clubs[1 - team].player(4 + rng.below(5)) } else { "" }
    @write(
      "{inning},{half},{play},{field.outs},{bases},{field.runs},{batter},{field.runner},{pitcher},{fielder}"
    )
  }
}

fn Match.play(edit self, edit rng: random.Rng, rules: Rules, style: Style) {
  for inning in 1..=rules.innings + (rules.extra_innings else 1_000_000) {
    if inning > 1 and @may_announce(edit rng, style.announces_early) {
      @is_uncapped = rules.uncapped_if_announced
    }

    if inning > 4 and rng.chance(style.calls) { return @write(",,called,,,,,,,") }
    @play_half(edit rng, inning, 0, rules, style)
    @play_half(edit rng, inning, 1, rules, style)
    if @is_announced or @has_won(0, inning, rules) or @has_won(1, inning, rules) { return }
  }
}

pub fn season(
  seed: u64,
  count: Int,
  rules: Rules = youth_rules,
  style: Style = Style {},
) -> Season {
  var rng = random.new(seed), finals = List<(Int, Int)>()
  var line_scores = List<[List<Int>; 2]>()
  var csv = "{scorer.full_header}\n"
  for number in 0..count {
    clubs = [Club.all[number % 4], Club.all[(number + 1 + number / 4 % 3) % 4]]
    var game = Match { id: "{number + 1}", clubs }
    game.play(edit rng, rules, style)
    csv.add(game.csv)
    finals.push((game.score[0], game.score[1]))
    line_scores.push(game.line_score)
  }

  Season { csv, games: scorer.read(csv, rules), finals, line_scores }
}

type Few = Int where 1 <= it <= 6

// Small rules for generated tests, in which every kind of ending is common.
pub data SmallRules {
  innings: Few,
  cap: Few?,
  uncapped_from: Few?,
  mercy: (Few, Few)?,
  extra: Few?,
  has_runners: Bool,
  uncapped_if_announced: Bool,
}

pub fn SmallRules.rules(self) -> Rules {
  Rules {
    innings: @innings,
    run_cap: @cap,
    uncapped_from: @uncapped_from,
    uncapped_if_announced: @uncapped_if_announced,
    mercy: if @mercy is some((lead, after_inning)) {
      [league.Mercy { lead, after_inning }]
    } else {
      []
    },
    extra_innings: @extra.map(extra => extra - 1),
    extra_innings_bases: if @has_runners { "12" } else { "" },
  }
}
