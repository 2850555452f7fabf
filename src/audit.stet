// Checks the finished rows against the description, before anything is written. A flaw here is a
// bug in the code that invents them, which is too intricate to prove.
import ./database { Database, Rows, Value }
import ./date_order { Order }
import ./schema { Place, Reference, Table, Unique }

// Describes the first demand that the rows don't meet.
pub fn flaw(database: Database, orders: [Order]) -> Text? {
  schema = database.schema
  for index, table in schema.tables {
    if not has_its_count(table, database.tables[index]) {
      return "{table.name} has the wrong number of rows"
    }
  }

  for place in schema.places() {
    if not is_filled(database, place) { return "{schema.path(place)} is missing a value" }
    if not is_in_range(database, place) { return "{schema.path(place)} is outside its range" }
    if schema.column(place).kind is :reference(reference)
        and not refers_well(database, place, reference) {
      return "{schema.path(place)} refers to the wrong rows"
    }
  }

  for index, table in schema.tables {
    for demand in table.uniques {
      if not are_distinct(written_keys(database, index, demand)) {
        return "{table.name} repeats what line {demand.line} says is unique"
      }
    }
  }

  broken = try orders.first_where(order => not is_in_order(database, order))
  "{schema.path(broken.later)} isn't after {schema.path(broken.earlier)}"
}

fn has_its_count(table: Table, rows: Rows) -> Bool {
  if table.rows is some(wanted) and not wanted.has(rows.count) { return false }
  rows.columns.size == table.columns.size and rows.columns.all(cells => cells.size == rows.count)
}

fn is_in_range(database: Database, place: Place) -> Bool {
  :values(count) = database.schema.column(place).kind.supply() else return true
  database.tables[place.table].columns[place.column].all(cell => if cell is some(value) {
    0 <= value < count
  } else {
    true
  })
}

fn is_filled(database: Database, place: Place) -> Bool {
  database.schema.column(place).is_optional()
    or database.tables[place.table].columns[place.column].all(cell => cell is not none)
}

fn refers_well(database: Database, place: Place, reference: Reference) -> Bool {
  var uses = List.filled(database.tables[reference.target].count, 0)
  for row, cell in database.tables[place.table].columns[place.column] {
    target_row = cell else continue
    loaded = if reference.target == place.table { row } else { uses.size }
    if not 0 <= target_row < loaded { return false }
    uses[target_row] += 1
  }

  uses.all(times => reference.uses.has(times))
}

// This compares the values as they're written, since it's those that a database will compare.
fn written_keys(database: Database, table: Size, demand: Unique) -> List<List<Value>> {
  var keys = List<List<Value>>()
  for row in 0..database.tables[table].count {
    key = demand.columns.map(column => database.value(table, column, row))
    if not key.has(:null) { keys.push(key) }
  }

  keys
}

fn are_distinct(keys: [List<Value>]) -> Bool {
  claim result == keys.all_distinct(key => key)

  var seen = Set<List<Value>>()
  for done, key in keys {
    invariant every other: List<Value> { seen.has(other) == keys[..done].has(other) }

    if seen.has(key) { return false }
    seen.add(key)
  }

  true
}

fn is_in_order(database: Database, order: Order) -> Bool {
  for row in 0..database.tables[order.later.table].count {
    later = database.seconds(order.later, row) else continue
    earlier_row = database.earlier_row(order, row) else continue
    earlier = database.seconds(order.earlier, earlier_row) else return false
    if not order.gap.after(earlier).has(later) { return false }
  }

  true
}
