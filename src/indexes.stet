// Lists of indexes that pick some items out of a longer list, and keep their order.

pub spec fn are_rising_indexes(indexes: [Int], count: Int) -> Bool {
  (every at in indexes { 0 <= at < count }) and indexes.strictly_sorted((a, b) => a < b)
}

// If the list has every index that passes a test, filtering it finds all that pass.
pub proof fn filter_is_complete(indexes: [Int], count: Int, passes: fn(Int) -> Bool) {
  require are_rising_indexes(indexes, count)
  require every at in 0..count { not passes(at) or indexes.has(at) }
  claim indexes.filter(passes) == range_list(0, count).filter(passes)

  prove every at in indexes.filter(passes) { range_list(0, count).filter(passes).has(at) } by {
    prove range_list(0, count)[at] == at
  }

  prove every at in range_list(0, count).filter(passes) { indexes.filter(passes).has(at) }

  same_members_sorted(indexes.filter(passes), range_list(0, count).filter(passes), (a, b) => a < b)
}
