fn bases(text: Str) -> Bases { parse_bases(text) else panic("those aren't bases") }

// Judges a play that starts with one out.
fn judge(before: Str, kind: Kind, outs: OutsMade, after: Str, runs: PlayRuns) -> Impossibility? {
  move = Move { outs, bases: bases(after), runs }
  Diamond { outs: 1, bases: bases(before) }.impossibility(kind, move)
}

test "ordinary and odd plays are allowed" {
  expect judge("", :single, 0, "1", 0) is none
  expect judge("123", :walk, 0, "123", 1) is none
  expect judge("123", :home_run, 0, "", 4) is none
  expect judge("", :error, 0, "", 1) is none
  expect judge("", :strikeout, 0, "1", 0) is none
  expect judge("13", :caught_stealing, 1, "", 1) is none
  expect judge("1", :fielders_choice, 1, "1", 0) is none
}

test "runners left on base by the third out may be listed or not" {
  expect judge("12", :groundout, 2, each("", "3"), 0) is none
}

test "each impossible play gets its own reason" {
  expect judge("12", :flyout, 3, "", 0) == :too_many_outs
  expect judge("", :groundout, 0, "1", 0) == :no_out
  expect judge("1", :single, 0, "12", 1) == :extra_player
  expect judge("", :pickoff, 1, "", 0) == :extra_player
  expect judge("12", :single, 0, "12", 0) == :missing_player
  expect judge("3", :single, 0, "12", 0) == :ran_backward
  expect judge("2", :steal, 0, "1", 0) == :ran_backward
  expect judge("2", :steal, 0, "2", 0) == :nothing_happened
  expect judge("1", :home_run, 0, "3", 1) == :short_home_run
}

test "bases are written in order, each once" {
  expect parse_bases(each("21", "11", "4", "1-3")) is none
  expect runners(bases("13")) == 2
  for set in 0..8 { expect parse_bases(bases_text(set)) == set }
}
