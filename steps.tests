test "the check refuses steps that aren't in order of their parts" {
  levels = Levels { left: [0, 1, 2, 2], right: [], last: 3 }
  expect levels.check_order(Levels { left: [0, 0, 1, 1], right: [], last: 2 })
  expect not levels.check_order(Levels { left: [0, 1, 0, 0], right: [], last: 2 })

  // One is in two parts.
  expect not levels.check_order(Levels { left: [0, 0, 1, 2], right: [], last: 2 })
}
