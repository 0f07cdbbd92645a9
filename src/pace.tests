import ./records { Checkpoint }

fn reachable(stragglers_allowed: Allowance, finished: List<Int>) -> List<Int> {
  pace = Pace { line: 2, chapter_count: 8, stragglers_allowed, finished, passes: [], schedule: [] }
  [0, 1, 2, 3, 4, 5, 6, 7, 8, 9].filter(chapter => pace.obstacle(chapter, Moment.epoch()) is none)
}

test "each straggler that's allowed lets the line pass one more reader" {
  expect reachable(0, [5, 1, 7, 3]) == []
  expect reachable(1, [5, 1, 7, 3]) == [3]
  expect reachable(2, [5, 1, 7, 3]) == [3, 4, 5]
}

test "readers at the same chapter are left behind together or not at all" {
  expect reachable(1, [3, 6, 3]) == [3]
  expect reachable(2, [3, 6, 3]) == [3, 4, 5, 6]
}

test "however many are allowed, the line stops at the furthest reader and at the book's end" {
  expect reachable(99, [4, 0]) == [3, 4]
  expect reachable(99, []) == []
  expect reachable(99, [9]) == [3, 4, 5, 6, 7, 8]
}

test "a pass holds the line for exactly three days" {
  used_at = Moment.epoch() + 1000h
  pace = Pace {
    line: 0,
    chapter_count: 8,
    stragglers_allowed: 0,
    finished: [8],
    passes: [Pass { used_at }],
    schedule: [],
  }

  expect pace.obstacle(1, used_at + each(0s, 72h - 1ms)) == some(:held_by_pass)
  expect pace.obstacle(1, used_at - 1h) == some(:held_by_pass)
  expect pace.obstacle(1, used_at + 72h) is none
}

test "a chapter waits for everyone until it's due, and so do the undated ones behind it" {
  start = Moment.epoch()
  pace = Pace {
    line: 0,
    chapter_count: 8,
    stragglers_allowed: 1,
    finished: [8, 1],
    passes: [],
    schedule: [
      Checkpoint { chapter: 2, due_at: start + 1h },
      Checkpoint { chapter: 4, due_at: start + 2h },
    ],
  }

  (elapsed, furthest) = each((1h - 1ms, 1), (1h, 2), (2h - 1ms, 2), (2h, 8))
  for chapter in 1..=8 {
    expect (pace.obstacle(chapter, start + elapsed) is none) == (chapter <= furthest)
  }
}
