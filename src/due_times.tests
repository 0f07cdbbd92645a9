const now = Moment.epoch()

test "72 hours' notice is just enough, and a date can go from the moment that it comes" {
  expect unfairness(now + 99h, now + 72h, now) is none
  expect unfairness(now + 99h, now + 72h - 1ms, now) == some(:too_soon)
  expect unfairness(now + 1h, now + each(1h, 2h), now) is none
  expect unfairness(now + 1ms, none, now) == some(:undated_early)
  expect unfairness(now, none, now) is none
  expect unfairness(none, now + 1ms, now) is none
}
