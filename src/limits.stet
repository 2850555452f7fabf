// Finds row counts that meet a list of limits, or the limits that conflict.
//
// Every limit caps one count by a product of others. So raising a count never breaks a limit on
// another, and if any counts fit, there are greatest ones. Lowering each count only as far as some
// limit forces it finds those, with no search.
import ./refusal { Reason }
import ./schema { Cap, Count, ample, max_rows }
import ./spirals

// Says that factor * (the count of `table`) <= scale * (the product of the counts of `per`).
// With no `table`, the left side is just `factor`, which sets a minimum on the right. The right
// side is also multiplied by all but one of the rows of each table in `per_others`.
pub data Limit {
  factor: Count = 1,
  table: Size? = none,
  scale: Count = 1,
  per: List<Size> = [],
  per_others: List<Size> = [],
  reason: Reason,
  conditions: List<Reason> = [],  // These are named along with the reason.
}

pub data Conflict { limits: List<Limit> }

pub spec fn count_of(counts: [Cap], table: Size) -> Int { counts.get(table) else 0 }

pub spec fn product(scale: Int, counts: [Cap], tables: [Size]) -> Int {
  claim if scale >= 0 { result >= 0 }

  last = tables.last() else return scale
  product(scale, counts, tables[..tables.size - 1]) * count_of(counts, last)
}

pub spec fn product_of_others(scale: Int, counts: [Cap], tables: [Size]) -> Int {
  claim if scale >= 0 { result >= 0 }

  last = tables.last() else return scale
  product_of_others(scale, counts, tables[..tables.size - 1]) * max(count_of(counts, last) - 1, 0)
}

pub spec fn room_in(limit: Limit, counts: [Cap]) -> Int {
  product_of_others(product(limit.scale, counts, limit.per), counts, limit.per_others)
}

pub spec fn holds(limit: Limit, counts: [Cap]) -> Bool {
  capped = if limit.table is some(table) { count_of(counts, table) } else { 1 }
  limit.factor * capped <= room_in(limit, counts)
}

pub spec fn fits(limits: [Limit], counts: [Cap]) -> Bool {
  every limit in limits { holds(limit, counts) }
}

spec fn is_within(counts: [Cap], caps: [Cap]) -> Bool {
  counts.size == caps.size and every table in 0..counts.size { counts[table] <= caps[table] }
}

proof fn product_grows(scale: Int, counts: [Cap], caps: [Cap], tables: [Size]) {
  require scale >= 0, is_within(counts, caps)
  claim product(scale, counts, tables) <= product(scale, caps, tables)
}

proof fn others_grow(scale: Int, larger: Int, counts: [Cap], caps: [Cap], tables: [Size]) {
  require 0 <= scale <= larger, is_within(counts, caps)
  claim product_of_others(scale, counts, tables) <= product_of_others(larger, caps, tables)
}

proof fn room_grows(limit: Limit, counts: [Cap], caps: [Cap]) {
  require is_within(counts, caps)
  claim room_in(limit, counts) <= room_in(limit, caps)

  product_grows(limit.scale, counts, caps, limit.per)
  others_grow(
    product(limit.scale, counts, limit.per),
    product(limit.scale, caps, limit.per),
    counts,
    caps,
    limit.per_others,
  )
}

pub proof fn product_scales(scale: Int, counts: [Cap], tables: [Size]) {
  claim product(scale, counts, tables) == scale * product(1, counts, tables)
}

pub proof fn others_scale(scale: Int, counts: [Cap], tables: [Size]) {
  claim product_of_others(scale, counts, tables) == scale * product_of_others(1, counts, tables)
}

// No limit's left side is above this, so a larger right side makes no difference.
const most_room = i128(ample) * max_rows

fn right_side(limit: Limit, counts: [Cap]) -> i128 {
  claim min(result, most_room) == min(room_in(limit, counts), most_room)

  var total = i128(limit.scale)
  for table in limit.per { total = times(total, counts[table]) }
  for table in limit.per_others { total = times(total, max(counts[table] - 1, 0)) }
  total
}

fn times(room: i128, count: Cap) -> i128 {
  // This is the usual case, and is much quicker since it can't overflow.
  if Int.of(room) is some(small) { return i128(small) * count }
  room.checked_mul(count) else most_room
}

// Lowers a count, if need be, until the limit holds for it. Returns false if no count would do.
fn enforce(limit: Limit, edit counts: List<Cap>) -> Bool {
  claim is_within(counts, old counts)
  claim if result and counts == old counts { holds(limit, counts) }
  claim every other: [Count] {
    if is_within(other, old counts) and holds(limit, other) { result and is_within(other, counts) }
  }

  room = right_side(limit, counts)
  prove every other: [Count] {
    if is_within(other, counts) { room_in(limit, other) <= room_in(limit, counts) }
  } by {
    if is_within(other, counts) { room_grows(limit, other, counts) }
  }

  table = limit.table else return limit.factor <= room
  if i128(limit.factor) * counts[table] > room { counts[table] = Int(room / limit.factor) }
  true
}

// Counts can take very long to fall. With `limited` patience, those that are in a spiral are
// emptied halfway through `max_passes`, and at the end of those the counts are left as they are.
type Patience = endless | limited

const max_passes = 100_000

// Lowers the counts until they meet every limit. Returns false if it finds that none would.
fn lower(limits: [Limit], edit counts: List<Cap>, patience: Patience) -> Bool {
  claim is_within(counts, old counts)
  claim if result and patience is :endless { fits(limits, counts) }

  // No count is ever lowered past one that would fit.
  claim every other: [Count] {
    if is_within(other, old counts) and fits(limits, other) { result and is_within(other, counts) }
  }

  var pass = 0
  while patience is :endless or pass < max_passes {
    invariant every other: [Count] {
      if is_within(other, old counts) and fits(limits, other) { is_within(other, counts) }
    }

    before = copy counts
    for done, limit in limits {
      invariant is_within(counts, before)

      // A pass that lowers nothing has found that every limit holds.
      invariant if counts == before { fits(limits[..done], counts) }

      if not enforce(limit, edit counts) { return false }
    }

    if counts == before { return true }
    if patience is :limited and pass == max_passes / 2 {
      empty_spirals(limits, before, edit counts)
    }

    pass += 1
  }

  true
}

// Lowers to 0 each count that's still falling, if it would get there in the end.
fn empty_spirals(limits: [Limit], before: [Cap], edit counts: List<Cap>) {
  claim is_within(counts, old counts)
  claim every other: [Count] {
    if is_within(other, old counts) and fits(limits, other) { is_within(other, counts) }
  }

  for table in 0..counts.size {
    if counts[table] < before[table] and spirals.must_be_empty(limits, counts, table) {
      counts[table] = 0
    }
  }
}

// The greatest counts that meet the limits without going over the caps.
fn greatest(limits: [Limit], caps: [Count]) -> List<Count>? {
  claim if result is some(counts) { fits(limits, counts) and is_within(counts, caps) }
  claim every other: [Count] {
    if is_within(other, caps) and fits(limits, other) { result is not none }
  }

  var counts: List<Cap> = caps
  if not lower(limits, edit counts, :endless) { return none }
  counts.map(count => Count(count))
}

spec fn is_impossible(limits: [Limit], table_count: Size) -> Bool {
  every counts: [Count] { counts.size != table_count or not fits(limits, counts) }
}

fn greatest_of_all(limits: [Limit], table_count: Size) -> List<Count>? {
  claim if result is some(counts) { counts.size == table_count and fits(limits, counts) }
  claim if result is none { is_impossible(limits, table_count) }

  greatest(limits, List.filled(table_count, Count(max_rows)))
}

// With `per_others`, counts can fall from `max_rows` by one a pass. So this gives up in the end,
// which only names more limits than are needed.
fn surely_conflict(limits: [Limit], table_count: Size) -> Bool {
  claim if result { is_impossible(limits, table_count) }

  falls_slowly = limits.any(limit => not limit.per_others.is_empty())
  var counts = List.filled(table_count, Cap(max_rows))
  not lower(limits, edit counts, if falls_slowly { :limited } else { :endless })
}

pub fn are_possible(limits: [Limit], table_count: Size) -> Bool {
  greatest_of_all(limits, table_count) is not none
}

// Settles the tables' counts one at a time, in `order`. `wish` is given a table and the least and
// greatest counts still open to it, and picks one between them. If that one falls in a gap, as an
// odd number of shoes would, the table gets the next count down.
pub fn solve(
  limits: [Limit],
  table_count: Size,
  order: [Size],
  wish: fn(Size, Count, Count) -> Count,
) -> List<Count> {
  claim if succeeds { result.size == table_count and fits(limits, result) }

  // A refusal names only limits that were given, and no counts at all meet the ones that it names.
  claim if fails Conflict(conflict) {
    is_impossible(conflict.limits, table_count)
      and every limit in conflict.limits { limits.has(limit) }
  }

  var counts = greatest_of_all(limits, table_count) else {
    needed = refusal.needed(limits, rest => rest == limits or surely_conflict(rest, table_count))
    fail Conflict { limits: needed }
  }

  var settled = copy limits
  for table in order {
    counts[table] = wish(table, least(settled, counts, table), counts[table])
    counts = greatest(settled, counts) else panic("a wish is at least the least count that fits")
    reason = Reason { line: 0, text: "this count is settled" }
    settled.push(Limit { factor: counts[table], per: [table], reason })
  }

  counts
}

// The least count that a table can have, given greatest counts that fit.
fn least(limits: [Limit], counts: [Count], table: Size) -> Count {
  var low = 0, high: Int = counts[table], caps = copy counts
  while low < high {
    caps[table] = (low + high) / 2
    if greatest(limits, caps) is none { low = caps[table] + 1 } else { high = caps[table] }
  }

  high
}

// The tables for which `max_rows` is part of this conflict.
pub fn too_large(conflict: [Limit], table_count: Size) -> List<Size> {
  scaled = conflict.filter(limit => limit.scale > 0)
  large = Set.of(scaled.flat_map(limit => limit.per + limit.per_others)).keys()

  // If a table has to be large and no limit caps it, then `max_rows` does.
  uncapped = large.filter(table => not conflict.any(limit => limit.table == table))
  if conflicts_with_more_rows(conflict, table_count, uncapped) { return uncapped }

  // A limit may cap a table at more than that.
  refusal.needed(large, kept => conflicts_with_more_rows(conflict, table_count, kept))
}

// Whether the limits still conflict if all but the `kept` tables may have `ample` rows. Giving up
// only names more demands than are needed.
fn conflicts_with_more_rows(limits: [Limit], table_count: Size, kept: [Size]) -> Bool {
  var counts =
    List.filled_by(table_count, table => Cap(if kept.has(table) { max_rows } else { ample }))
  not lower(limits, edit counts, :limited)
}
