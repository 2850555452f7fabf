// Decides how many rows each table gets, or says which demands on the counts conflict.
import ./chance
import ./conditions
import ./counting
import ./database { Rows }
import ./date_order { Order }
import ./limits { Limit, fits }
import ./load_order { Plan }
import ./references
import ./refusal { Reason, Refusal }
import ./schema { Column, Count, Place, Reference, Schema, Table, Unique, max_rows }
import ./tied_counting
import ./ties { Tie }
import ./wishes

// Asks for one of the counts that fit a table, in place of one that the seed picks.
pub type Leaning = least | greatest | near(Count)

pub fn choose(schema: Schema, plan: Plan, seed: u64, leanings: Map<Size, Leaning>) -> List<Count> {
  // Counts are only said to conflict if no rows at all would meet the description.
  claim if fails Refusal(refused) {
    refused is :mistake(_) or every tables: [Rows] { not wishes.are_met(schema, tables) }
  }

  for table in schema.tables {
    if table.rows is none and not table.columns.any(bounds_its_table) {
      advice = "give it a count of rows, or a required reference with a range such as `2 to 5 each`"
      fail refusal.mistake(table.line, "nothing says how large {table.name} is: {advice}")
    }
  }

  order = parents_first(schema, plan)
  limits.solve(demands(schema), schema.tables.size, order, (table, low, high) => {
    match leanings.get(table) {
      some(:least) => low
      some(:greatest) => high
      some(:near(count)) => count.clamp(low, high)
      none => wished_count(schema.tables[table], low, high, seed)
    }
  }) catch conflict {
    prove every tables: [Rows] { not wishes.are_met(schema, tables) } by {
      if wishes.are_met(schema, tables) { counting.met_rows_are_allowed(schema, tables) }
    }

    fail explain(schema, conflict.limits)
  }
}

pub fn are_possible(schema: Schema) -> Bool {
  limits.are_possible(demands(schema), schema.tables.size)
}

// The demands to name if an order found no room. Only many later rows or few earlier ones make it
// tight, so it leaves out the other end of each count.
pub fn reasons_for_order(schema: Schema, order: Order) -> List<Reason> {
  reference = order.reference() else order.later
  sizes = size_demands(schema, reference.table).filter(limit => limit.table is none)
    + size_demands(schema, order.earlier.table).filter(limit => limit.table is not none)
  reasons_around(schema, sizes, reference, [order.earlier, order.later])
}

// The demands to name if a reference couldn't meet its conditions. Either end of a count may
// matter.
pub fn reasons_for_condition(schema: Schema, reference: Place) -> List<Reason> {
  sizes =
    size_demands(schema, reference.table) + size_demands(schema, schema.reference(reference).target)
  reasons_around(schema, sizes, reference, [])
}

// These `sizes`, the reference's own demands, and the unique lists that it and the `dates` are in.
fn reasons_around(
  schema: Schema,
  sizes: [Limit],
  reference: Place,
  dates: [Place],
) -> List<Reason> {
  var found = sizes + reference_demands(schema, reference.table, reference.column)
  for place in [reference] + dates {
    demand = schema.tables[place.table].unique_with(place.column) else continue
    found += unique_demands(schema, place.table, demand)
  }

  found.map(limit => limit.reason)
}

fn bounds_its_table(column: Column) -> Bool {
  column.kind is :reference(reference)
    and not column.is_optional()
    and reference.uses.high < max_rows
}

// A table with no count takes the middle, so that "2 to 5 each" averages 3.5 and has room to vary.
fn wished_count(table: Table, low: Count, high: Count, seed: u64) -> Count {
  if table.rows is none { return (low + high) / 2 }
  var rng = chance.stream(seed, table.name, "row count")
  rng.between(low, high)
}

fn explain(schema: Schema, conflict: [Limit]) -> Refusal {
  var reasons = conflict.flat_map(limit => [limit.reason] + limit.conditions)
  for index in limits.too_large(conflict, schema.tables.size) {
    table = schema.tables[index]
    text = "{table.name} has at most {rows_text(max_rows)}, as every table does"
    reasons.push(Reason { line: table.line, text })
  }

  :conflict("these counts can't all hold", reasons)
}

// The order in which counts are settled. It doesn't depend on where a table is in the file, and
// adding a table doesn't change it for the others.
fn parents_first(schema: Schema, plan: Plan) -> List<Size> {
  var depths = List.filled(schema.tables.size, 0)
  for table in plan.order {
    for column in schema.tables[table].columns {
      if column.kind is :reference(reference) and not column.is_optional() {
        depths[table] = max(depths[table], depths[reference.target] + 1)
      }
    }
  }

  plan.order.sorted_by(table => (depths[table], schema.tables[table].name[..]))
}

fn demands(schema: Schema) -> List<Limit> {
  claim every counts: [Count] {
    if counting.allows(schema, counts) { fits(result, counts) }
  }

  var all = List<Limit>()
  for index, table in schema.tables {
    all += size_demands(schema, index)
    for column in 0..table.columns.size { all += reference_demands(schema, index, column) }

    // Of two limits that would do, a conflict names the first.
    for demand in table.uniques {
      all += tied_demands(schema, index, demand) + unique_demands(schema, index, demand)
    }
  }

  all
}

fn rows_text(count: Int) -> Text { count.with_noun("row", "rows") }

fn times_text(count: Int) -> Text { count.with_noun("time", "times") }

fn size_demands(schema: Schema, index: Size) -> List<Limit> {
  claim every counts: [Count] {
    fits(result, counts)
      == counting.size_allows(schema.tables[index], counting.count_of(counts, index))
  }

  table = schema.tables[index]
  rows = table.rows else return []
  at_least = Reason { line: table.line, text: "{table.name} has at least {rows_text(rows.low)}" }
  at_most = Reason { line: table.line, text: "{table.name} has at most {rows_text(rows.high)}" }
  [
    Limit { factor: rows.low, per: [index], reason: at_least },
    Limit { table: index, scale: rows.high, reason: at_most },
  ]
}

fn reference_demands(schema: Schema, index: Size, position: Size) -> List<Limit> {
  claim every counts: [Count] {
    if counting.reference_allows(schema.tables[index].columns[position], index, counts) {
      fits(result, counts)
    }
  }

  column = schema.tables[index].columns[position]
  :reference(Reference { target, uses }) = column.kind else return []
  path = schema.path(Place { table: index, column: position })
  target_name = schema.tables[target].name
  var found = List<Limit>()

  if uses.low > 0 {
    reason = references.minimum(schema, Place { table: index, column: position })
    found.push(
      if target == index {
        why = "{reason.text}, but only to earlier rows, so never to the last"
        Limit { table: target, scale: 0, reason: Reason { line: column.line, text: why } }
      } else {
        Limit { factor: uses.low, table: target, per: [index], reason }
      }
    )
  }

  // An optional reference is left empty once its targets are used up, so it caps nothing.
  if not column.is_optional() {
    text = if uses.high == max_rows {
      "{path} requires a row of {target_name}"
    } else {
      most = times_text(uses.high)
      "{path} refers to each row of {target_name} at most {most}, and is never empty"
    }

    reason = Reason { line: column.line, text }
    found.push(Limit { table: index, scale: uses.high, per: [target], reason })
  }

  found
}

fn unique_demands(schema: Schema, index: Size, demand: Unique) -> List<Limit> {
  require index < schema.tables.size
  claim every counts: [Count] {
    if counting.unique_allows(schema.tables[index], index, demand, counts) { fits(result, counts) }
  }

  columns = demand.columns.map(column => schema.tables[index].columns[column])
  names = list_text(schema, index, demand)

  // An optional column is left empty once its values are used up, unless its targets need more.
  if columns is [only] and only.is_optional() {
    :reference(Reference { target, uses }) = only.kind else return []
    each_row = "each row of {schema.tables[target].name}"
    text = "{names} is unique, but refers to {each_row} at least {times_text(uses.low)}"
    reason = Reason { line: demand.line, text }
    return [Limit { factor: uses.low, table: target, per: [target], reason }]
  }

  (scale, per) = capacity(schema.tables[index], demand.columns) else return []
  supplies = columns.map(column => supply_text(schema, column))
  text = "{names} is unique, and has only {supplies.join(" times ")} to draw on"
  [Limit { table: index, scale, per, reason: Reason { line: demand.line, text } }]
}

fn list_text(schema: Schema, table: Size, demand: Unique) -> Text {
  demand.columns.map(column => schema.path(Place { table, column })).join(" with ")
}

// Once the rest of its list is known, an `is` leaves a column one value, and an `is not` all but
// one.
fn tied_demands(schema: Schema, index: Size, demand: Unique) -> List<Limit> {
  require index < schema.tables.size
  claim every counts: [Count] {
    if tied_counting.ties_allow(schema, index, demand, counts) { fits(result, counts) }
  }

  (free, tied) = ties.split(schema, index, demand.columns)
  if tied.is_empty() { return [] }
  (scale, per) = capacity(schema.tables[index], free) else return []
  per_others = ruled_out(tied)
  reason = Reason { line: demand.line, text: tied_text(schema, index, demand, free, per_others) }
  limit = Limit {
    table: index,
    scale,
    per,
    per_others,
    reason,
    conditions: causes(schema, index, tied),
  }

  prove every counts: [Count] {
    if tied_counting.ties_allow(schema, index, demand, counts) { limits.holds(limit, counts) }
  } by {
    if tied_counting.ties_allow(schema, index, demand, counts) {
      prove tied_counting.split_allows(schema.tables[index], index, free, tied, counts)
      limits.others_scale(limits.product(scale, counts, limit.per), counts, limit.per_others)
    }
  }

  [limit]
}

// The tables of which each `is not` rules out one row.
fn ruled_out(tied: [Tie]) -> List<Size> {
  claim every counts: [Count] {
    limits.product_of_others(1, counts, result) == tied_counting.choices(tied, counts)
  }

  var tables = List<Size>()
  for tie in tied {
    if not tie.is_equal { tables.push(tie.target) }
  }

  tables
}

fn tied_text(schema: Schema, index: Size, demand: Unique, free: [Size], others: [Size]) -> Text {
  supplies = free.map(column => supply_text(schema, schema.tables[index].columns[column]))
    + others.map(target => "all but one of the rows of {schema.tables[target].name}")
  "{list_text(schema, index, demand)} is unique, and has only {supplies.join(" times ")} to draw on"
}

fn causes(schema: Schema, table: Size, tied: [Tie]) -> List<Reason> {
  Set.of(tied.map(tie => conditions.reason(schema, Place { table, column: tie.cause }))).keys()
}

// How many different rows these columns can make, as a number times the counts of some tables. It's
// none if they never run out.
fn capacity(table: Table, positions: [Size]) -> (Count, List<Size>)? {
  claim if result is some((scale, per)) {
    (every position in positions { counting.can_run_out(table, position) })
      and every counts: [Count] {
        min(counting.combinations(table, positions, counts), max_rows)
          <= limits.product(scale, counts, per)
      }
  }

  var scale: Count = 1, per = List<Size>()
  for done, position in positions {
    // The product covers the combinations of the columns so far. The steps below add one column.
    invariant every counts: [Count] {
      min(counting.combinations(table, positions[..done], counts), max_rows)
        <= limits.product(scale, counts, per)
    }

    column = table.columns[position]
    if column.is_optional() { panic("the columns of a unique list are required") }
    prove every counts: [Count] {
      counting.combinations(table, positions[..done + 1], counts)
        == counting.combinations(table, positions[..done], counts)
          * counting.supply_at(table, position, counts)
    }

    match column.kind.supply() {
      :endless => return none
      :values(count) => {
        spec before = scale
        scale = min(scale * min(count, max_rows), max_rows)
        prove every counts: [Count] {
          min(counting.combinations(table, positions[..done + 1], counts), max_rows)
            <= limits.product(scale, counts, per)
        } by {
          limits.product_scales(scale, counts, per)
          capped_values(
            counting.combinations(table, positions[..done], counts),
            before,
            limits.product(1, counts, per),
            max(count, 0),
          )
        }
      }
      :rows_of(target) => {
        spec before = per
        per.push(target)
        prove every counts: [Count] {
          min(counting.combinations(table, positions[..done + 1], counts), max_rows)
            <= limits.product(scale, counts, per)
        } by {
          prove counting.supply_at(table, position, counts) == counting.count_of(counts, target)
          prove limits.product(scale, counts, per)
            == limits.product(scale, counts, before) * counting.count_of(counts, target)
        }
      }
    }
  }

  (scale, per)
}

// Capping a product at `max_rows` along the way only matters above `max_rows`.
proof fn capped_values(exact: Int, scale: Int, rest: Int, more: Int) {
  require exact >= 0, scale >= 0, rest >= 0, more >= 0, min(exact, max_rows) <= scale * rest
  claim min(exact * more, max_rows) <= min(scale * min(more, max_rows), max_rows) * rest
}

// Date order may have narrowed a range, so this says what's left of it.
fn supply_text(schema: Schema, column: Column) -> Text {
  match column.kind.supply() {
    :endless => panic("an endless supply is no limit")
    :rows_of(target) => "the rows of {schema.tables[target].name}"
    :values(count) => {
      text = count.with_noun("possible value", "possible values")
      :time(time) = column.kind else return text
      why = if time.after.is_empty() {
        "leaving room for any dates that follow"
      } else {
        "in date order"
      }

      "{text} ({time.range_text()}, {why})"
    }
  }
}
