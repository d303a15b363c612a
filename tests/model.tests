// The end of a drive at one priority, step by step as README.md words it.

import faultmem { Allotment, Record }

pub fn after_a_drive(before: [Record], allotment: Allotment) -> List<Record> {
  var records = copy before
  if allotment.age_limit is some(limit) { records.retain(record => record.age < limit) }

  while max(Int(allotment.codes) - records.size, 0) < allotment.reserve {
    greatest = records.map(record => record.age).max() else break
    if greatest == 0 { break }
    _ = records.remove(
      records.find_where(record => record.age == greatest) else panic("it's there")
    )
  }

  for edit record in records {
    if record.age < 255 { record.age += 1 }
  }

  records
}
