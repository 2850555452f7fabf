// Finds circles of limits that allow a table fewer rows than it has, however many that is. Only an
// empty table meets those, but lowering the counts a step at a time could take billions of steps.
import ./limits { Limit, count_of, fits, product, product_of_others }
import ./schema { Count }

pub spec fn is_below(counts: [Count], caps: [Int]) -> Bool {
  counts.size == caps.size and every table in 0..counts.size { counts[table] <= caps[table] }
}

// Says that factor * (the count of `table`) <= times * (the count of `source`, or with `is_strict`,
// one less).
data Slope { table: Size, factor: Count, times: Int, source: Size, is_strict: Bool }

spec fn term(counts: [Count], table: Size, is_strict: Bool) -> Int {
  if is_strict { max(count_of(counts, table) - 1, 0) } else { count_of(counts, table) }
}

spec fn Slope.holds(self, counts: [Count]) -> Bool {
  @times >= 0 and @factor * count_of(counts, @table) <= @times * term(counts, @source, @is_strict)
}

spec fn terms(counts: [Count], tables: [Size], is_strict: Bool) -> Int {
  claim result >= 0
  claim result
    == if is_strict { product_of_others(1, counts, tables) } else { product(1, counts, tables) }

  last = tables.last() else return 1
  terms(counts, tables[..tables.size - 1], is_strict) * term(counts, last, is_strict)
}

// The most that these tables' counts can multiply to, leaving out the one at `skipped`.
fn most(caps: [Int], tables: [Size], is_strict: Bool, skipped: Int) -> Int? {
  claim if result is some(found) {
    found >= 0 and every counts: [Count] {
      if is_below(counts, caps) {
        terms(counts, tables, is_strict)
          <= found
            * if 0 <= skipped < tables.size { term(counts, tables[skipped], is_strict) } else { 1 }
      }
    }
  }

  last = tables.last() else return 1
  before = try most(caps, tables[..tables.size - 1], is_strict, skipped)
  if skipped == tables.size - 1 { return before }
  before.checked_mul(max(caps[last] - if is_strict { 1 } else { 0 }, 0))
}

// What a limit says of the table at this position on its right side, with the others at their caps.
fn slope_of(limit: Limit, caps: [Int], at: Size) -> Slope? {
  require at < limit.per.size + limit.per_others.size
  claim if result is some(slope) {
    every counts: [Count] {
      if is_below(counts, caps) and limits.holds(limit, counts) { slope.holds(counts) }
    }
  }

  is_strict = at >= limit.per.size
  whole = try most(caps, limit.per, false, at)
  others = try most(caps, limit.per_others, true, at - limit.per.size)
  slope = Slope {
    table: try limit.table,
    factor: limit.factor,
    times: try (try whole.checked_mul(others)).checked_mul(limit.scale),
    source: if is_strict { limit.per_others[at - limit.per.size] } else { limit.per[at] },
    is_strict,
  }

  prove every counts: [Count] {
    if is_below(counts, caps) {
      limits.room_in(limit, counts) <= slope.times * term(counts, slope.source, is_strict)
    }
  } by {
    if is_below(counts, caps) {
      room_is_product(limit, counts)
      bounds_multiply(
        limit.scale,
        terms(counts, limit.per, false),
        whole,
        terms(counts, limit.per_others, true),
        others,
        term(counts, slope.source, is_strict),
      )
    }
  }

  slope
}

proof fn room_is_product(limit: Limit, counts: [Count]) {
  claim limits.room_in(limit, counts)
    == limit.scale * terms(counts, limit.per, false) * terms(counts, limit.per_others, true)

  limits.product_scales(limit.scale, counts, limit.per)
  limits.others_scale(product(limit.scale, counts, limit.per), counts, limit.per_others)
}

// Either of two numbers may be the one whose bound is for each row of the source.
proof fn bounds_multiply(
  scale: Int,
  first: Int,
  first_most: Int,
  second: Int,
  second_most: Int,
  source: Int,
) {
  require scale >= 0, first >= 0, second >= 0
  require (first <= first_most * source and second <= second_most)
    or (first <= first_most and second <= second_most * source)
  claim scale * first * second <= first_most * second_most * scale * source
}

fn slopes_of(all: [Limit], caps: [Int]) -> List<Slope> {
  claim every counts: [Count] {
    if is_below(counts, caps) and fits(all, counts) {
      every slope in result { slope.holds(counts) }
    }
  }

  var found = List<Slope>()
  for limit in all {
    for at in 0..limit.per.size + limit.per_others.size {
      found.push(slope_of(limit, caps, at) else continue)
    }
  }

  found
}

// A count is at most `above` / `below` times another, or less than that if it `is_strict`.
data Ratio { above: i128, below: i128, is_strict: Bool } where above > 0 and below > 0

spec fn Ratio.holds(self, count: Int, other: Int) -> Bool {
  if @is_strict { @below * count < @above * other } else { @below * count <= @above * other }
}

fn Ratio.rank(self) -> (F64, Bool) { (F64(@above) / F64(@below), not @is_strict) }

// It's none if the numbers get too large.
fn Ratio.through(self, slope: Slope) -> Ratio? {
  claim if result is some(ratio) {
    every counts: [Count], start: Count {
      if start > 0 and slope.holds(counts) and @holds(count_of(counts, slope.source), start) {
        ratio.holds(count_of(counts, slope.table), start)
      }
    }
  }

  if slope.times <= 0 or slope.factor == 0 { return none }
  Ratio {
    above: try @above.checked_mul(slope.times),
    below: try @below.checked_mul(slope.factor),
    is_strict: @is_strict or slope.is_strict,
  }
}

// Whether a circle of limits allows this table fewer rows than it has.
pub fn must_be_empty(all: [Limit], caps: [Int], start: Size) -> Bool {
  claim if result {
    every counts: [Count] {
      if is_below(counts, caps) and fits(all, counts) { count_of(counts, start) == 0 }
    }
  }

  slopes = slopes_of(all, caps)

  // The least ratio of each table's count to that of `start` that's been found so far.
  var ratios: List<Ratio?> = List.filled(caps.size, none)
  ratios[start] = Ratio { above: 1, below: 1, is_strict: false }
  for _ in 0..caps.size {
    for slope in slopes {
      invariant every counts: [Count] {
        if is_below(counts, caps) and fits(all, counts) and count_of(counts, start) > 0 {
          every table, known in ratios {
            if known is some(ratio) {
              ratio.holds(count_of(counts, table), count_of(counts, start))
            }
          }
        }
      }

      ratio = (ratios[slope.source] else continue).through(slope) else continue
      if slope.table == start {
        if ratio.above < ratio.below or (ratio.above == ratio.below and ratio.is_strict) {
          return true
        }
      } else if ratios[slope.table] is not some(known) or ratio.rank() < known.rank() {
        ratios[slope.table] = ratio
      }
    }
  }

  false
}
