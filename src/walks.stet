// Words for claims about a walk through a table.

// Whether `ids` is the first `limit` of the ids that are wanted, or all of them if there are fewer.
pub spec fn is_first(
  ids: [Int],
  limit: Int,
  is_wanted: fn(Int) -> Bool,
  comes_before: fn(Int, Int) -> Bool,
) -> Bool {
  spec is_in_order = every j in 0..ids.size {
    every i in 0..j { comes_before(ids[i], ids[j]) }
  }

  spec skips_none = every other: Int {
    if is_wanted(other) and not ids.has(other) {
      ids.size == limit and every id in ids { comes_before(id, other) }
    }
  }

  ids.size <= limit and ids.all(is_wanted) and is_in_order and skips_none
}
