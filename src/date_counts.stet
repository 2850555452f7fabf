// Says what date order means for the counts, in terms that counting and dealing already know.
import ./date_order { Order }
import ./refusal { Reason }
import ./schema { Count, Number, Place, Reference, Schema, Span, Time, max_rows }

// Once the earlier date is known, a gap leaves the later one only so many values. If it's unique,
// this makes it a number with no more values than it could use, or caps the reference that it goes
// through.
pub fn limit_by_gap(edit counted: Schema, narrowed: Schema, order: Order) {
  later = order.later
  if most_followers(narrowed, order) is some(most) and order.reference() is some(place) {
    Reference { target, uses } = counted.reference(place)
    capped = Reference { target, uses: Span { low: uses.low, high: min(uses.high, most) } }
    counted.tables[place.table].columns[place.column].kind = :reference(capped)
  } else if most_values(narrowed, order) is some(most) {
    number = Number { range: Span { low: 1, high: most }, places: 0 }
    counted.tables[later.table].columns[later.column].kind = :number(number)
  }
}

// The capped reference is named by the counts, but the user didn't write that cap.
pub fn explain_cap(schema: Schema, order: Order) -> Reason? {
  most = try most_followers(schema, order)
  demand = try schema.tables[order.later.table].unique_with(order.later.column)
  names = demand.columns.map(column => schema.path(Place { table: order.later.table, column }))
  rows = "{most.with_noun("row", "rows")} can follow each row of {schema.tables[order.earlier.table].name}"
  Reason { line: demand.line, text: "{names.join(" with ")} is unique, so only {rows}" }
}

// The column of its own row that decides which date a later one follows.
fn anchor(order: Order) -> Place { order.reference() else order.earlier }

// The columns of the later date's unique list, if every row has that date and is bound by a gap.
fn bound_list(schema: Schema, order: Order) -> List<Size>? {
  if schema.column(order.later).kind is not :time(Time { gap: some(_), .. }) { return none }
  if [order.later, anchor(order)].any(place => schema.column(place).is_optional()) { return none }
  schema.tables[order.later.table].unique_with(order.later.column)?.columns
}

fn steps(order: Order) -> Count { min(order.gap.most - order.gap.least + 1, max_rows) }

fn value_count(schema: Schema, place: Place) -> Count? {
  if schema.column(place).kind.supply() is :values(count) { min(count, max_rows) } else { none }
}

// How many values the later date has beside the rest of its list, if that's fewer than its range's.
fn most_values(schema: Schema, order: Order) -> Int? {
  list = try bound_list(schema, order)
  most = if list.has(anchor(order).column) {
    steps(order)
  } else {
    steps(order) * try value_count(schema, anchor(order))
  }

  if most < try value_count(schema, order.later) { most } else { none }
}

// How many rows can follow one target, if the reference is outside the list and allows more.
fn most_followers(schema: Schema, order: Order) -> Count? {
  list = try bound_list(schema, order)
  place = try order.reference()
  if list.has(place.column) { return none }

  // A cap mustn't stand in for a count that the description should have given.
  uses = schema.reference(place).uses
  if schema.tables[place.table].rows is none and uses.high == max_rows { return none }

  var most = steps(order)
  for column in list.filter(column => column != order.later.column) {
    most = min(most * try value_count(schema, Place { table: place.table, column }), max_rows)
  }

  if most < uses.high { most } else { none }
}
