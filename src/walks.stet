// Words for claims about a walk through a table.

// Whether `ids` is the first `limit` of the ids that are wanted, or all of them if there are fewer.
pub spec fn is_first(
  ids: [Int],
  limit: Int,
  is_wanted: fn(Int) -> Bool,
  comes_before: fn(Int, Int) -> Bool,
) -> Bool {
  spec is_in_order = every j in 0..ids.size {
    every i in 0..j { comes_before(ids[i], ids[j]) }
  }

  spec skips_none = every other: Int {
    if is_wanted(other) and not ids.has(other) {
      ids.size == limit and every id in ids { comes_before(id, other) }
    }
  }

  ids.size <= limit and ids.all(is_wanted) and is_in_order and skips_none
}

pub proof fn first_ids_agree(
  a: [Int],
  b: [Int],
  limit: Int,
  is_wanted: fn(Int) -> Bool,
  comes_before: fn(Int, Int) -> Bool,
) {
  require is_first(a, limit, is_wanted, comes_before), is_first(b, limit, is_wanted, comes_before)
  require every x: Int {
    every y: Int { not (comes_before(x, y) and comes_before(y, x)) }
  }

  claim a == b

  agree_up_to(a, b, limit, is_wanted, comes_before, min(a.size, b.size))
}

proof fn agree_up_to(
  a: [Int],
  b: [Int],
  limit: Int,
  is_wanted: fn(Int) -> Bool,
  comes_before: fn(Int, Int) -> Bool,
  count: Int,
) {
  require is_first(a, limit, is_wanted, comes_before), is_first(b, limit, is_wanted, comes_before)
  require every x: Int {
    every y: Int { not (comes_before(x, y) and comes_before(y, x)) }
  }

  require 0 <= count <= min(a.size, b.size)
  decreases count

  claim every i in 0..count { a[i] == b[i] }

  if count > 0 {
    spec at = count - 1
    agree_up_to(a, b, limit, is_wanted, comes_before, at)
  }
}
