const reason = Reason { line: 1, text: "" }

fn between(table: Size, low: Count, high: Count) -> List<Limit> {
  [Limit { factor: low, per: [table], reason }, Limit { table, scale: high, reason }]
}

fn exactly_each(child: Size, parent: Size, count: Count) -> List<Limit> {
  [
    Limit { factor: count, table: parent, per: [child], reason },
    Limit { table: child, scale: count, per: [parent], reason },
  ]
}

test "a wish that falls in a gap gets the next count down" {
  limits = between(0, 1, 100) + exactly_each(0, 1, 3) + exactly_each(0, 2, 5)
  expect solve(limits, 3, [0, 1, 2], (_, low, _) => low) == [15, 5, 3]
  expect solve(limits, 3, [0, 1, 2], (_, low, high) => (low + high) / 2) == [45, 15, 9]
}

test "a circle that needs ever more rows is refused" {
  limits = between(0, 1, max_rows) + exactly_each(0, 1, 2) + exactly_each(1, 0, 1)
  expect solve(limits, 2, [0, 1], (_, low, _) => low) fails Conflict { .. }
}

test "the product of the largest counts doesn't overflow" {
  limits = [Limit { factor: max_rows, table: 0, scale: max_rows, per: [1, 2, 1], reason }]
  expect solve(limits, 3, [0, 1, 2], (_, _, high) => high) == [max_rows, max_rows, max_rows]
}

type Small = Int where 0 <= it <= 4
type Which = Int where 0 <= it <= 2
data Sample { factor: Small, table: Which?, scale: Small, per: Few }
type Few = List<Which> where it.size <= 2
type Samples = List<Sample> where it.size <= 6

// Tries all the counts from 0 to 6 for three tables.
fn is_possible(limits: [Limit]) -> Bool {
  for code in 0..343 {
    counts = [code % 7, code / 7 % 7, code / 49]
    if limits.all(limit => {
      var right: Int = limit.scale
      for table in limit.per { right *= counts[table] }
      for table in limit.per_others { right *= max(counts[table] - 1, 0) }
      limit.factor * (limit.table.map(table => counts[table]) else 1) <= right
    }) {
      return true
    }
  }

  false
}

test "it agrees with trying every count, and names no limit needlessly" (samples: Samples) {
  var limits = between(0, 0, 6) + between(1, 0, 6) + between(2, 0, 6)
  for Sample { factor, table, scale, per } in samples {
    limits.push(Limit { factor, table, scale, per: per.map(which => Size(which)), reason })
  }

  _ = solve(limits, 3, [2, 0, 1], (_, low, high) => (low + high) / 2) catch conflict {
    expect not is_possible(limits)
    for index in 0..conflict.limits.size {
      rest = conflict.limits[..index] + conflict.limits[index + 1..]
      expect solve(rest, 3, [], (_, low, _) => low) succeeds
    }

    return
  }

  expect is_possible(limits)
}

// Without their caps these counts could take a billion passes to fall, so the named limits are only
// tried up to 6.
test "it agrees with trying every count, where all but one row counts" (samples: Samples) {
  caps = between(0, 0, 6) + between(1, 0, 6) + between(2, 0, 6)
  var limits = copy caps
  for Sample { factor, table, scale, per } in samples {
    tables = per.map(which => Size(which))
    (whole, others) = (tables[..tables.size / 2], tables[tables.size / 2..])
    limits.push(Limit { factor, table, scale, per: whole, per_others: others, reason })
  }

  _ = solve(limits, 3, [2, 0, 1], (_, low, high) => (low + high) / 2) catch conflict {
    expect not is_possible(conflict.limits)
    return
  }

  expect is_possible(limits)
}
