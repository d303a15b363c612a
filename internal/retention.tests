import faultmem { Allotment }
import random
import ../tests/model { after_a_drive }

// Few ages are drawn, so that there are ties, and they include both ends of the range. There may be
// more records than codes, as after an update.
test "it forgets what the three steps do, one record at a time" (seed: u64) {
  var rng = random.new(seed)
  ages: [u8; 6] = [0, 1, 2, 3, 254, 255]
  for _ in 0..20 {
    codes = u16(1 + rng.below(12))
    size = rng.below(if rng.below(4) == 0 { 16 } else { codes + 1 })
    records = List.filled_by(size, code => {
      Record {
        code: u32(code),
        count: u32(1 + code),
        snapshot: [u8(code); 16],
        age: ages[rng.below(6)],
      }
    })

    age_limit = AgeLimit.of(ages[rng.below(6)])
    reserve = u16(rng.below(codes + 1))
    var draft = Draft(u16(size))
    Retention { age_limit, reserve }.apply(records, codes, edit draft)
    expect draft.all()
      == after_a_drive(records, Allotment { codes, hold_ticks: 0, age_limit, reserve })
  }
}
