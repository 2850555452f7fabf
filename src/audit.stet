// Checks the finished rows against the description, before anything is written. A flaw here is a
// bug in the code that invents them, which is too intricate to prove.
import ./database { Database, Rows, Value }
import ./date_order { Order }
import ./schema { Column, Condition, Count, Reference, Table, Unique }
import ./wishes

// Describes the first demand that the rows don't meet.
pub fn flaw(database: Database, orders: [Order]) -> Text? {
  claim if result is none { wishes.are_well_formed(database.schema, database.tables) }
  claim if result is none {
    every index, table in database.schema.tables {
      every demand in table.uniques {
        are_written_apart(database, index, demand, database.tables[index].count)
      }
    }
  }

  claim if result is none {
    every order in orders {
      every row in 0..database.tables[order.later.table].count { is_after(database, order, row) }
    }
  }

  claim if result is none { are_met_as_written(database) }

  schema = database.schema
  if database.tables.size != schema.tables.size { return "a table is missing" }
  for index, table in schema.tables {
    if table_flaw(table, index, database.tables) is some(found) { return found }
  }

  for index, table in schema.tables {
    for demand in table.uniques {
      if not never_repeats(database, index, demand) {
        return "{table.name} repeats what line {demand.line} says is unique"
      }
    }
  }

  if condition_flaw(database) is some(found) { return found }
  broken = try orders.first_where(order => not is_in_order(database, order))
  "{schema.path(broken.later)} isn't after {schema.path(broken.earlier)}"
}

fn table_flaw(table: Table, index: Size, tables: [Rows]) -> Text? {
  claim if result is none { wishes.table_is_well_formed(table, index, tables) }

  rows = tables[index]
  if not has_its_count(table, rows) { return "{table.name} has the wrong number of rows" }
  for at, column in table.columns {
    if column_flaw(column, rows.columns[at], index, tables) is some(found) {
      return "{table.name}.{column.name} {found}"
    }
  }

  none
}

fn has_its_count(table: Table, rows: Rows) -> Bool {
  claim result == wishes.has_its_count(table, rows)

  if table.rows is some(wanted) and not wanted.has(rows.count) { return false }
  rows.columns.size == table.columns.size and rows.columns.all(cells => cells.size == rows.count)
}

fn column_flaw(column: Column, cells: [Int?], table: Size, tables: [Rows]) -> Text? {
  claim if result is none { wishes.column_is_met(column, cells, table, tables) }

  if not column.is_optional() and cells.any(cell => cell is none) { return "is missing a value" }
  if column.kind.supply() is :values(count)
      and cells.any(cell => cell is some(value) and not 0 <= value < count) {
    return "is outside its range"
  }

  if column.kind is :reference(reference) and not refers_well(reference, cells, table, tables) {
    return "refers to the wrong rows"
  }

  none
}

fn refers_well(reference: Reference, cells: [Int?], table: Size, tables: [Rows]) -> Bool {
  claim if result { wishes.refers_well(reference, cells, table, tables) }

  var uses = List.filled(tables[reference.target].count, 0)
  for row, cell in cells {
    invariant every used in 0..uses.size { uses[used] == wishes.uses(cells[..row], used) }

    target_row = cell else continue
    if not 0 <= target_row < uses.size { return false }
    if reference.target == table and target_row >= row { return false }
    uses[target_row] += 1
  }

  uses.all(times => reference.uses.has(times))
}

// This compares the values as they're written, since it's those that a database will compare.
fn written_key(database: Database, table: Size, demand: Unique, row: Size) -> List<Value> {
  demand.columns.map(column => database.value(table, column, row))
}

spec fn are_written_apart(database: Database, table: Size, demand: Unique, count: Count) -> Bool {
  every second in 0..count {
    every first in 0..second {
      written_key(database, table, demand, first).has(:null)
        or written_key(database, table, demand, first)
          != written_key(database, table, demand, second)
    }
  }
}

fn never_repeats(database: Database, table: Size, demand: Unique) -> Bool {
  claim result == are_written_apart(database, table, demand, database.tables[table].count)

  var seen = Set<List<Value>>()
  for row in 0..database.tables[table].count {
    invariant every other: List<Value> {
      seen.has(other)
        == (not other.has(:null)
          and any done in 0..row { written_key(database, table, demand, done) == other })
    }

    key = written_key(database, table, demand, row)
    if key.has(:null) { continue }
    if seen.has(key) { return false }
    seen.add(key)
  }

  true
}

// An empty reference has nothing to meet, and an empty side equals nothing.
spec fn is_met_as_written(
  database: Database,
  table: Size,
  column: Size,
  condition: Condition,
  row: Size,
) -> Bool {
  if wishes.cell_of(database.tables[table], column, row) is none { return true }
  left = database.value_through(table, column, condition.left.column, row)
  right = match condition.right.via {
    some(via) => database.value_through(table, via, condition.right.column, row)
    none => database.value(table, condition.right.column, row)
  }

  if left is :null or right is :null {
    not condition.is_equal
  } else {
    (left == right) == condition.is_equal
  }
}

spec fn are_met_as_written(database: Database) -> Bool {
  opaque
  every index, table in database.schema.tables {
    every at, column in table.columns { column_is_met_as_written(database, index, at, column) }
  }
}

spec fn column_is_met_as_written(
  database: Database,
  table: Size,
  at: Size,
  column: Column,
) -> Bool {
  opaque
  if table >= database.tables.size { return column.conditions.is_empty() }
  every condition in column.conditions {
    every row in 0..database.tables[table].count {
      is_met_as_written(database, table, at, condition, row)
    }
  }
}

fn condition_flaw(database: Database) -> Text? {
  claim if result is none { are_met_as_written(database) }

  for index, table in database.schema.tables {
    for at, column in table.columns {
      if broken_condition(database, index, at, column) is some(text) {
        return "{table.name}.{column.name} isn't where {text}"
      }
    }
  }

  none
}

fn broken_condition(database: Database, table: Size, at: Size, column: Column) -> Text? {
  claim if result is none { column_is_met_as_written(database, table, at, column) }

  for condition in column.conditions {
    if not is_met(database, table, at, condition) { return condition.text }
  }

  none
}

// This too compares the values as they're written, and the search compares cells.
fn is_met(database: Database, table: Size, column: Size, condition: Condition) -> Bool {
  claim if result {
    every row in 0..database.tables[table].count {
      is_met_as_written(database, table, column, condition, row)
    }
  }

  for row in 0..database.tables[table].count {
    if database.tables[table].columns[column][row] is none { continue }
    left = database.value_through(table, column, condition.left.column, row)
    right = if condition.right.via is some(via) {
      database.value_through(table, via, condition.right.column, row)
    } else {
      database.value(table, condition.right.column, row)
    }

    if (left is not :null and left == right) != condition.is_equal { return false }
  }

  true
}

// A date that's filled is later than the one that it follows, unless the reference to that is
// empty.
spec fn is_after(database: Database, order: Order, row: Size) -> Bool {
  later = database.seconds(order.later, row) else return true
  earlier_row = row_to_follow(database, order, row) else return true
  database.seconds(order.earlier, earlier_row) is some(earlier) and earlier < later
}

// Inventing the dates and checking them both go by `Database.earlier_row`, so the claim doesn't.
spec fn row_to_follow(database: Database, order: Order, row: Size) -> Int? {
  column = order.via else return row
  wishes.cell_of(database.tables[order.later.table], column, row)
}

fn is_in_order(database: Database, order: Order) -> Bool {
  claim if result {
    every row in 0..database.tables[order.later.table].count { is_after(database, order, row) }
  }

  for row in 0..database.tables[order.later.table].count {
    later = database.seconds(order.later, row) else continue
    earlier_row = database.earlier_row(order, row) else continue
    earlier = database.seconds(order.earlier, earlier_row) else return false
    if not order.gap.after(earlier).has(later) { return false }
  }

  true
}
