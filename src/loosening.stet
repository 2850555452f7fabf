// Lets shares of empty cells give way. When the search keeps failing, that's a step at a time, and
// after six steps it no longer matters what share was asked for.
import ./agreement
import ./chance
import ./conditions
import ./date_order { Order }
import ./dated
import ./schema { Percent, Place, Reference, Schema }

// If every row is referred to under an `is`, none can be empty in the column that it compares. It's
// dealt full, unless other conditions read it too, for which the search had better fill it.
pub fn with_compared_columns_full(schema: Schema) -> Schema {
  var changed = copy schema
  all_reads = conditions.places(schema).flat_map(place => conditions.all_reads(schema, place))
  for place in conditions.places(schema) {
    Reference { target, uses } = schema.reference(place)
    [only] = schema.column(place).conditions else continue
    compared = schema.side_place(target, only.left)
    if uses.low > 0 and only.is_equal and all_reads.count(other => other == compared) == 1 {
      change(edit changed, compared, _ => 0)
    }
  }

  changed
}

// The optional dates that required ones follow get more rows.
pub fn fill_more_dates(edit schema: Schema, orders: [Order]) {
  for place in dated.needed(schema, orders) { change(edit schema, place, lowered) }
}

// Those dates get more rows, and so do the references that an `is` reads. Columns that can only be
// in the way get fewer, and those that may help or hinder get any share.
pub fn step_all(edit schema: Schema, orders: [Order], seed: u64) {
  needed = dated.needed(schema, orders)
  var helping = Set.of(needed), hindering = Set<Place>()
  for place in conditions.places(schema) {
    for condition in schema.column(place).conditions {
      edit found = if condition.is_equal { helping } else { hindering }
      found.extend(conditions.reads(schema, place, condition))
    }
  }

  // A reference narrows the dates that go through it, and a date limits where it can point.
  concerned = agreement.concerned(schema)
  for order in orders {
    reference = order.reference() else continue
    if needed.has(order.later) { hindering.add(reference) }
    if concerned.has(reference) { hindering.add(order.later) }
  }

  for place in helping.difference(hindering) { change(edit schema, place, lowered) }
  for place in hindering.difference(helping) { change(edit schema, place, raised) }
  for place in helping.intersection(hindering) {
    var rng = chance.stream(seed, schema.path(place), "share")
    drawn = [0, 100, rng.between(0, 100)][rng.below(3)]
    change(edit schema, place, _ => drawn)
  }
}

fn change(edit schema: Schema, place: Place, step: fn(Percent) -> Percent) {
  edit column = schema.tables[place.table].columns[place.column]
  column.empty_percent = column.empty_percent.map(step)
}

fn lowered(percent: Percent) -> Percent { max(percent * 3 / 4 - 5, 0) }

fn raised(percent: Percent) -> Percent { 100 - lowered(100 - percent) }
