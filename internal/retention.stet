// Which records the end of a drive forgets.

import ./draft { Draft }
import ./record { Record, max_age }

pub type AgeLimit = u8 where it > 0

// One priority's settings, as `Allotment` describes them.
pub data Retention { places: u16, age_limit: AgeLimit?, reserve: u16 }

// The records go oldest first, and on a tie the one first reported earliest. So these many are left
// when it's this one's turn, itself included.
spec fn left_at_turn_of(records: [Record], place: Int) -> Int {
  require 0 <= place < records.size

  age = records[place].age
  records.count(other => other.age < age) + records[place..].count(other => other.age == age)
}

spec fn Retention.forgets(self, records: [Record], place: Int) -> Bool {
  require 0 <= place < records.size

  age = records[place].age
  free = @places - left_at_turn_of(records, place)
  (@age_limit is some(limit) and age >= limit) or (free < @reserve and age != 0)
}

// What the first `count` of the records have to be after the end of a drive.
spec fn Retention.kept_of_first(self, count: Int, records: [Record]) -> [Record] {
  if count <= 0 or count > records.size { return [] }

  earlier = @kept_of_first(count - 1, records)
  if @forgets(records, count - 1) { earlier } else { earlier + [records[count - 1].older_by(1)] }
}

pub spec fn Retention.after_drive(self, records: [Record]) -> [Record] {
  @kept_of_first(records.size, records)
}

// Drafts the records that the end of a drive leaves. It takes two passes, however many go.
pub fn Retention.apply(self, records: [Record], edit draft: Draft) {
  proved require records.size <= draft.capacity
  claim draft.all() == @after_drive(records)

  // For each age, how many records would be left when the turn of its next one came.
  var left = [0; max_age + 1]
  for record in records { left[record.age] += 1 }
  for age in 1..left.size { left[age] += left[age - 1] }

  draft.clear()
  for record in records {
    is_expired = @age_limit is some(limit) and record.age >= limit
    is_in_the_way = record.age > 0 and left[record.age] > Int(@places) - @reserve
    if not (is_expired or is_in_the_way) { draft.push(record.older_by(1)) }
    left[record.age] -= 1
  }
}
