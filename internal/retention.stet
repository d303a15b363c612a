// Which records the end of a drive forgets.

import ./draft { Draft }
import ./record { Record, max_age, older }
import ./table { CodeLimit }

pub type AgeLimit = u8 where it > 0

// One priority's settings, as `Allotment` describes them.
pub data Retention { age_limit: AgeLimit?, reserve: u16 }

spec fn with_age(records: [Record], age: Int) -> Int { records.count(record => record.age == age) }

spec fn younger_than(records: [Record], age: Int) -> Int {
  records.count(record => record.age < age)
}

// The records go oldest first, and on a tie the one first reported earliest. So these many are left
// when it's this one's turn, itself included.
spec fn left_at_turn_of(records: [Record], place: Int) -> Int {
  require 0 <= place < records.size

  age = records[place].age
  younger_than(records, age) + with_age(records[place..], age)
}

spec fn Retention.forgets(self, records: [Record], codes: CodeLimit, place: Int) -> Bool {
  require 0 <= place < records.size

  age = records[place].age
  free = max(codes - left_at_turn_of(records, place), 0)
  (@age_limit is some(limit) and age >= limit) or (free < @reserve and age != 0)
}

// What the first `count` of the records have to be after the end of a drive.
spec fn Retention.kept_of_first(self, count: Int, records: [Record], codes: CodeLimit) -> [Record] {
  if count <= 0 or count > records.size { return [] }

  earlier = @kept_of_first(count - 1, records, codes)
  if @forgets(records, codes, count - 1) {
    earlier
  } else {
    earlier + [older(records[count - 1], 1)]
  }
}

pub spec fn Retention.after_drive(self, records: [Record], codes: CodeLimit) -> [Record] {
  opaque
  @kept_of_first(records.size, records, codes)
}

spec fn Retention.must_keep(self, record: Record, free_places: Int) -> Bool {
  is_young = @age_limit is none or record.age < (@age_limit else 0)
  record.age == 0 or (is_young and (@reserve == 0 or free_places >= @reserve))
}

pub spec fn are_all_aged(after: [Record], before: [Record]) -> Bool {
  after.size == before.size and every place, record in before { after[place] == older(record, 1) }
}

spec fn are_drawn_from(after: [Record], before: [Record]) -> Bool {
  every kept in after {
    any record in before { kept == older(record, 1) }
  }
}

// Drafts the records that the end of a drive leaves. It reads them twice, however many go.
pub fn Retention.apply(self, records: [Record], codes: CodeLimit, edit draft: Draft) {
  proved require records.size <= draft.capacity
  claim draft.size <= records.size
  claim draft.all() == @after_drive(records, codes)
  claim draft.size < records.size or are_all_aged(draft.all(), records)
  claim are_drawn_from(draft.all(), records)
  claim if records.all_distinct(record => record.code) {
    draft.all().all_distinct(record => record.code)
  }

  // A fault that was seen in this drive is never forgotten, nor one below the limit while the
  // reserve's places are free.
  claim every record in records {
    not @must_keep(record, codes - records.size) or draft.all().has(older(record, 1))
  }

  // For each age, how many records would be left when the turn of its next one came.
  var left = [0; max_age + 1]
  for place, record in records {
    invariant every age in 0..=max_age { left[age] == with_age(records[..place], age) }

    left[record.age] += 1
  }

  for next in 1..left.size {
    // The ages that are done count the younger records too.
    invariant every age in 0..next {
      left[age] == younger_than(records, age) + with_age(records, age)
    }

    invariant every age in next..=max_age { left[age] == with_age(records, age) }

    left[next] += left[next - 1]
  }

  draft.clear()
  for place, record in records {
    invariant every age in 0..=max_age {
      left[age] == younger_than(records, age) + with_age(records[place..], age)
    }

    invariant draft.all() == @kept_of_first(place, records, codes) and draft.size <= place
    invariant draft.size < place or are_all_aged(draft.all(), records[..place])
    invariant are_drawn_from(draft.all(), records[..place])

    invariant every done in records[..place] {
      not @must_keep(done, codes - records.size) or draft.all().has(older(done, 1))
    }

    is_expired = @age_limit is some(limit) and record.age >= limit
    is_in_the_way = record.age > 0 and @reserve > 0 and left[record.age] > Int(codes) - @reserve
    if not (is_expired or is_in_the_way) { draft.push(older(record, 1)) }
    left[record.age] -= 1
  }
}
