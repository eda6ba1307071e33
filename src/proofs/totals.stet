// Why a row's weights still sum to one, after they've been sorted, added up and scaled.

part of cellfind

// `a` and `b` are within `steps` rounding errors of each other.
spec fn agree_to_rounding(a: F64, b: F64, steps: Int) -> Bool {
  (a - b).abs() <= F64(steps) * 2e-15
}

proof fn total_grows(row: [RowEntry], count: Int) {
  require are_positive(row), 0 <= count <= row.size

  claim 0.0 <= row_total(row, count)
  claim every at in 0..count {
    row[at].weight <= row_total(row, count) and 0.0 <= row_total(row, at) <= row_total(row, count)
  }

  if count > 0 { total_grows(row, count - 1) }
}

proof fn weights_grow(weights: [F64], count: Int) {
  require are_shares(weights), 0 <= count <= weights.size

  claim every at in 0..=count { 0.0 <= total_of(weights, at) <= total_of(weights, count) }

  if count > 0 { weights_grow(weights, count - 1) }
}

proof fn starts_alike(a: [RowEntry], b: [RowEntry], count: Int) {
  require count <= a.size, count <= b.size, every at in 0..count { identical(a[at], b[at]) }

  claim identical(row_total(a, count), row_total(b, count))

  if count > 0 { starts_alike(a, b, count - 1) }
}

// A row's total is what it was given by `steps` corners, apart from rounding.
spec fn keeps_up(total: F64, given: F64, steps: Int) -> Bool {
  opaque

  (total - given).abs() <= F64(steps) * 2e-14
}

proof fn keeping_up(total: F64, given: F64, weight: F64, steps: Int) {
  require keeps_up(total, given, steps), 0.0 <= given <= 1.01, 0.0 <= weight <= 1.0, 0 <= steps < 8

  claim total <= 1.1
  claim if weight == 0.0 { keeps_up(total, given + weight, steps + 1) }
  claim every next: F64 {
    if agree_to_rounding(next, total + weight, 8) { keeps_up(next, given + weight, steps + 1) }
  }
}

// `after` is `before` with `weight` put in at `at`, as a new entry or added to the one there.
spec fn has_added(before: [RowEntry], after: [RowEntry], at: Int, weight: F64) -> Bool {
  spec shift = after.size - before.size

  0 <= shift <= 1 and 0 <= at < after.size and every i, entry in after {
    entry.weight
      == if i < at {
        before[i].weight
      } else if i > at {
        before[i - shift].weight
      } else if shift == 0 {
        before[i].weight + weight
      } else {
        weight
      }
  }
}

// Wherever a weight goes in a row, the total grows by that much, apart from rounding.
proof fn adding_adds(before: [RowEntry], after: [RowEntry], at: Int, weight: F64, count: Int) {
  require are_positive(before), row_total(before, before.size) <= 1.1, 0.0 < weight <= 1.0
  require has_added(before, after, at, weight), 0 <= count <= after.size <= 8

  spec old_count = count + before.size - after.size

  claim if count <= at {
    row_total(after, count) == row_total(before, count)
  } else {
    agree_to_rounding(row_total(after, count), row_total(before, old_count) + weight, count)
  }

  if count == 0 { return }
  total_grows(before, before.size)
  adding_adds(before, after, at, weight, count - 1)
  if count - 1 > at {
    keeps_agreeing(
      row_total(after, count - 1),
      row_total(before, old_count - 1),
      weight,
      before[old_count - 1].weight,
      count - 1,
    )
  } else if count - 1 == at and old_count == count {
    regroups(row_total(before, at), before[at].weight, weight, count)
  } else if count - 1 == at {
    regroups(row_total(before, at), 0.0, weight, count)
  }
}

proof fn keeps_agreeing(a: F64, b: F64, weight: F64, next: F64, steps: Int) {
  require 0.0 <= b <= 1.1, 0.0 <= weight <= 1.0, 0.0 <= next <= 1.1, 0 <= steps <= 8
  require agree_to_rounding(a, b + weight, steps)

  claim agree_to_rounding(a + next, b + next + weight, steps + 1)
}

proof fn regroups(a: F64, b: F64, c: F64, steps: Int) {
  require 0.0 <= a <= 1.1, 0.0 <= b <= 1.1, 0.0 <= c <= 1.0, 1 <= steps <= 8

  claim agree_to_rounding(a + (b + c), a + b + c, steps)
}

// The total of what's kept of `steps` entries lacks at most a millionth for each.
spec fn lacks_little(total: F64, whole: F64, steps: Int) -> Bool {
  opaque

  (total - whole).abs() <= F64(steps) * 1.1e-6
}

proof fn lacking_little(total: F64, whole: F64, weight: F64, steps: Int) {
  require lacks_little(total, whole, steps),
    0.0 <= whole <= 1.1,
    0.0 < weight <= 1.1,
    0 <= steps < 8

  claim lacks_little(total + weight, whole + weight, steps + 1)
  claim if weight < 1e-6 { lacks_little(total, whole + weight, steps + 1) }
}

// Dividing each weight divides their total, apart from rounding.
proof fn scaling_scales(before: [RowEntry], after: [RowEntry], total: F64, count: Int) {
  require are_positive(before), total == row_total(before, before.size), 0.9 <= total <= 1.1
  require after.size == before.size, 0 <= count <= after.size <= 8
  require every i, entry in after { entry.weight == before[i].weight / total }

  claim agree_to_rounding(row_total(after, count), row_total(before, count) / total, count)

  if count == 0 { return }
  total_grows(before, before.size)
  scaling_scales(before, after, total, count - 1)
  scales(
    row_total(after, count - 1),
    row_total(before, count - 1),
    before[count - 1].weight,
    total,
    count - 1,
  )
}

proof fn scales(a: F64, b: F64, next: F64, total: F64, steps: Int) {
  require 0.0 <= b <= 1.1, 0.0 <= next <= 1.1, 0.9 <= total <= 1.1, 0 <= steps <= 8
  require agree_to_rounding(a, b / total, steps)

  claim agree_to_rounding(a + next / total, (b + next) / total, steps + 1)
}

// Even the least of floats isn't rounded down to zero.
proof fn stays_positive(weight: F64, total: F64) {
  require 0.0 < weight <= 1.1, 0.9 <= total <= 1.1

  claim weight / total > 0.0

  // Division keeps things in order, and two thirds of the least float rounds back up to it.
  prove weight / 1.5 >= 5e-324 / 1.5
}
