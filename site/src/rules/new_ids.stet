// Makes every new id. Pages, panels, faces and speeches all take theirs from one series.

// Counts up from the highest id that exists, or from 0 if there's none. After the largest u32 it
// goes round to 0, and it skips any id that's in use.
pub type Supply { pub readonly existing: Set<Int>, pub readonly given: Set<Int>, candidate: u32 }

pub fn Supply.new(existing: [Int]) -> Supply {
  claim identical(result.existing, Set.of(existing))

  Supply { existing: Set.of(existing), given: Set(), candidate: u32.wrap(existing.max() else 0) }
}

pub fn Supply.next(edit self) -> Int {
  claim not @existing.has(result) and not (old @given).has(result) and u32.of(result) is not none
  claim identical(@existing, old @existing)
  claim @given.has(result) and every id in old @given { @given.has(id) }

  while @existing.has(Int(@candidate)) or @given.has(Int(@candidate)) {
    @candidate = @candidate +% 1
  }

  @given.add(Int(@candidate))
  Int(@candidate)
}
