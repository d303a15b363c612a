// Returns the buckets that it takes to find all of these codes.
fn buckets_searched(codes: [u32]) -> Int {
  records = codes.map(code => Record { code, count: 1, snapshot: [0; 16] })
  var index = Index(u16(codes.size))
  for place, code in codes { index.add(code, u16(place), records) }

  mask = index.buckets.size - 1
  codes.sum(code => 1 + ((index.bucket_for(code, records) - home(code, mask)) & mask))
}

test "codes that differ only in their upper half don't share a bucket" {
  expect buckets_searched(List.filled_by(63, unit => u32(unit << 16))) <= 2 * 63
}

test "a search is short, whichever bits the codes are numbered in" {
  (bits, shift) = (each(4..=10), each(0..=28))
  codes = List.filled_by((1 << bits) - 1, unit => u32(unit).rotate_left(shift))
  expect buckets_searched(codes) <= 4 * codes.size
}
