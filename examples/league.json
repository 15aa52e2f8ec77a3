{
  "innings": 6,
  "run_cap": 5,
  "uncapped_from": 6,
  "mercy": [{"lead": 15, "after_inning": 3}, {"lead": 10, "after_inning": 4}],
  "extra_innings": 1,
  "extra_innings_bases": "2"
}
