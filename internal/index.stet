// Finds a fault code's place in a table.

must not panic

import ./record { Record }

const vacant = u16.max_value()

// A hash table of places, with linear probing. It's never more than half full. The codes are kept
// only in the table's records, so each call is given those.
pub type Index {
  buckets: List<u16>,
  pub readonly capacity: u16,
  // The code at each place, and the bucket that has that place.
  pub readonly codes: ProofOnly<List<u32>> = proof_only([]),
  bucket_of: ProofOnly<List<Size>> = proof_only([]),
}
  claim @capacity < @buckets.size <= 1 << 17 and (@buckets.size & (@buckets.size - 1)) == 0
  claim @codes.size <= @capacity and @bucket_of.size == @codes.size
  claim @codes.all_distinct(code => code)

  // Each place is in one bucket, and the other buckets are vacant.
  claim every place, bucket in @bucket_of { bucket < @buckets.size and @buckets[bucket] == place }
  claim every bucket, place in @buckets {
    place == vacant or (place < @codes.size and @bucket_of[place] == bucket)
  }
  claim @buckets.count(place => place != vacant) == @codes.size

  // A search for a code meets no vacant bucket before its own.
  claim every place, code in @codes {
    every bucket in 0..@buckets.size {
      if is_on_the_way(bucket, home(code, @buckets.size - 1), @bucket_of[place]) {
        @buckets[bucket] != vacant
      }
    }
  }

// Whether a search that starts at `from` passes this bucket before it gets to `to`.
spec fn is_on_the_way(bucket: Int, from: Int, to: Int) -> Bool {
  if from <= to { from <= bucket < to } else { bucket >= from or bucket < to }
}

pub spec fn Index.is_of(self, records: [Record]) -> Bool {
  @codes.size <= records.size and every place, code in @codes { records[place].code == code }
}

pub fn Index.new(capacity: u16) -> Index {
  claim result.capacity == capacity and result.codes == []

  Index { buckets: List.filled(2 << Int(capacity).bit_width(), vacant), capacity }
}

pub fn Index.find(self, code: u32, records: [Record]) -> u16? {
  proved require @is_of(records)
  claim if result is some(place) {
    place < @codes.size and @codes[place] == code
  } else {
    not @codes.has(code)
  }

  place = @buckets[@bucket_for(code, records)]
  if place != vacant { place } else { none }
}

// Gives a new code the next place.
pub fn Index.add(edit self, code: u32, place: u16, records: [Record]) {
  proved require @is_of(records) and not @codes.has(code) and place == @codes.size < @capacity
  claim @codes == old @codes + [code]

  bucket = @bucket_for(code, records)
  @buckets[bucket] = place
  @codes = proof_only(@codes + [code])
  @bucket_of = proof_only(@bucket_of + [bucket])
}

pub fn Index.clear(edit self) {
  claim @codes == []

  @buckets.fill(vacant)
  @codes = proof_only([])
  @bucket_of = proof_only([])
}

// Returns the bucket that has this code, or else the vacant one where it belongs.
fn Index.bucket_for(self, code: u32, records: [Record]) -> Size {
  proved require @is_of(records)
  claim terminates
  claim result < @buckets.size
  claim if @buckets[result] == vacant {
    not @codes.has(code)
  } else {
    @codes[@buckets[result]] == code
  }

  claim every passed in 0..@buckets.size {
    if is_on_the_way(passed, home(code, @buckets.size - 1), result) { @buckets[passed] != vacant }
  }

  // The search ends here at the latest.
  spec gap = @buckets.find(vacant) else 0

  mask = @buckets.size - 1
  var bucket = home(code, mask)
  while @buckets[bucket] != vacant and records[@buckets[bucket]].code != code {
    invariant every passed in 0..@buckets.size {
      if is_on_the_way(passed, home(code, mask), bucket) {
        @buckets[passed] != vacant and @codes[@buckets[passed]] != code
      }
    }

    decreases if bucket <= gap { gap - bucket } else { gap + @buckets.size - bucket }

    bucket = after(bucket, mask)
  }

  bucket
}

// Returns the bucket where a search for this code starts.
fn home(code: u32, mask: Size) -> Size {
  claim result <= mask

  // Only the product's top bits are well mixed.
  Int((u64(code) *% 0x9e37_79b9_7f4a_7c15) >> 1 >> (63 - mask.bit_width())) & mask
}

fn after(bucket: Size, mask: Size) -> Size {
  proved require bucket <= mask < 1 << 17 and ((mask + 1) & mask) == 0
  claim result == if bucket == mask { 0 } else { bucket + 1 } by bits

  (bucket + 1) & mask
}
