// The tests of behavior are in tests/, in a file for each subject.

test "each failure says what's wrong" {
  needed = SizeNeeded { priority: :info, bytes: 640 }
  expect "{OpenError.sector_too_small(needed)}" == "that many info codes need a sector_size of 640"
  expect "{OpenError.reserve_too_large(:info)}" == "the info reserve is larger than its codes"
  expect "{Refusal.table_full}" == "there's no room for another fault code at this priority"
  expect "{WornOut {}}" == "the flash has failed too many writes or erases"
}
