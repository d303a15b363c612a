const budget = Budget { capacitor_us: 3000, write_us: 100, erase_wait_us: 2050 }

test "an erase takes its time out of the budget" {
  expect budget.records(is_erasing: false) == 26
  expect budget.records(is_erasing: true) == 5
}

test "an erase that outlasts the capacitor leaves time for nothing" {
  slow = Budget { ..budget, erase_wait_us: 50_000 }
  expect slow.writes(is_erasing: true) == 0 and slow.records(is_erasing: true) == 0
}

test "time goes to the most urgent records first" {
  waiting = Counts { critical: 3, warning: 4, info: 5 }
  expect share_out(2, waiting) == Counts { critical: 2, warning: 0, info: 0 }
  expect share_out(9, waiting) == Counts { critical: 3, warning: 4, info: 2 }
  expect share_out(99, waiting) == waiting
}
