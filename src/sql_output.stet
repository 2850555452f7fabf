// Writes the rows as one transaction of standard SQL.
import ./database { Database, Value }
import ./load_order { Link }
import ./references { has_link }
import ./wishes { cell_of }

spec fn is_inserted(table: Int, row: Int) -> Bool {
  any insert(_, done_table, done_row, _, _) returned _ { done_table == table and done_row == row }
}

spec fn is_updated(link: Link, row: Int) -> Bool {
  any update(_, done_link, done_row, _) returned _ { done_link == link and done_row == row }
}

spec fn target_row(database: Database, link: Link, row: Int) -> Int? {
  if link.table < database.tables.size {
    cell_of(database.tables[link.table], link.column, row)
  } else {
    none
  }
}

spec fn row_count(database: Database, table: Int) -> Int {
  if 0 <= table < database.tables.size { database.tables[table].count } else { 0 }
}

pub fn write<E>(database: Database, add: fn([u8]) fails E) {
  proved require database.is_loadable()

  // A row is inserted after every row that its statement refers to.
  claim before insert(_, table, row, _, _) {
    every link: Link {
      if link.table == table
          and has_link(database.schema, link)
          and not database.plan.deferred.has(link)
          and target_row(database, link, row) is some(target) {
        is_inserted(link.target, target)
      }
    }
  }

  // No row is inserted twice.
  claim before insert(_, table, row, _, _) { not is_inserted(table, row) }

  // A reference is filled in after both its own row and the one that it refers to are inserted.
  claim before update(_, link, row, _) {
    is_inserted(link.table, row)
      and target_row(database, link, row) is some(target)
      and is_inserted(link.target, target)
  }

  // No row is left out, and no reference is left empty that should be filled in.
  claim if succeeds {
    every table in 0..database.tables.size {
      every row in 0..row_count(database, table) { is_inserted(table, row) }
    }
  }

  claim if succeeds {
    every link in database.plan.deferred {
      every row in 0..row_count(database, link.table) {
        target_row(database, link, row) is none or is_updated(link, row)
      }
    }
  }

  // The order has every table and is no longer than that, so it has none twice.
  proof pigeonhole(
    range_list(0, database.tables.size),
    table => table,
    database.plan.order.map(table => Int(table)),
  )
  prove database.plan.order.all_distinct(table => table)
  add("BEGIN;\n")
  for done, table in database.plan.order {
    invariant every loaded in database.plan.order[..done] {
      every row in 0..row_count(database, loaded) { is_inserted(loaded, row) }
    }

    invariant every insert(_, loaded, _, _, _) returned _ {
      database.plan.order[..done].has(loaded)
    }

    fill_in(database, done, add)
    start = insert_start(database, table)
    for row in 0..database.tables[table].count {
      invariant every loaded in database.plan.order[..done] {
        every other in 0..row_count(database, loaded) { is_inserted(loaded, other) }
      }

      invariant every earlier in 0..row { is_inserted(table, earlier) }
      invariant every insert(_, loaded, other, _, _) returned _ {
        database.plan.order[..done].has(loaded) or (loaded == table and other < row)
      }

      insert(database, table, row, start, add)
    }
  }

  prove every table in 0..database.tables.size {
    every row in 0..row_count(database, table) { is_inserted(table, row) }
  }

  fill_in(database, database.plan.order.size, add)
  add("COMMIT;\n")
}

// Fills in the references that are due once so many tables are loaded.
fn fill_in<E>(database: Database, loaded: Size, add: fn([u8]) fails E) {
  for link in database.plan.deferred {
    if database.plan.due(link) != loaded { continue }
    for row, cell in database.tables[link.table].columns[link.column] {
      if cell is not none { update(database, link, row, add) }
    }
  }
}

proof fn link_leads_to_a_row(database: Database, link: Link, row: Int) {
  require wishes.are_well_formed(database.schema, database.tables), has_link(database.schema, link)
  claim if target_row(database, link, row) is some(target) {
    0 <= row < row_count(database, link.table) and 0 <= target < row_count(database, link.target)
  }
}

fn insert_start(database: Database, index: Size) -> Text {
  table = database.schema.tables[index]
  columns = table.columns.map(column => quoted(column.name)).join(", ")
  "INSERT INTO {quoted(table.name)} ({columns}) VALUES"
}

fn insert<E>(database: Database, table: Size, row: Size, start: Str, add: fn([u8]) fails E) {
  claim if succeeds { inserted_values(_, table, row) returned _ }

  add("{start} ({inserted_values(database, table, row).map(literal).join(", ")});\n")
}

fn inserted_values(database: Database, table: Size, row: Size) -> List<Value> {
  claim table < database.tables.size and result.size == database.tables[table].columns.size

  // The references that wait are inserted empty, and nothing else is changed.
  claim every column, value in result {
    if any link in database.plan.deferred { link.table == table and link.column == column } {
      value == :null
    } else {
      value == database.value(table, column, row)
    }
  }

  var values = database.row(table, row)
  for link in database.plan.deferred {
    if link.table == table { values[link.column] = :null }
  }

  values
}

// A table in a circle is referred to, so it has a key by which to find each row.
fn update<E>(database: Database, link: Link, row: Size, add: fn([u8]) fails E) {
  table = database.schema.tables[link.table]
  key = database.key_of(link.table)
  value = literal(database.value(link.table, link.column, row))
  row_key = literal(database.value(link.table, key, row))
  change = "SET {quoted(table.columns[link.column].name)} = {value}"
  add("UPDATE {quoted(table.name)} {change} WHERE {quoted(table.columns[key].name)} = {row_key};\n")
}

// Every name is quoted, since "order" and "user" are reserved. No name has a quote in it.
fn quoted(name: Str) -> Text { "\"{name}\"" }

fn literal(value: Value) -> Text {
  match value {
    :null => "NULL"
    :bare(text) => text
    :text(text) => "'{text.replace("'", "''")}'"
  }
}

expect literal(:text("'); DROP TABLE t; --")) == "'''); DROP TABLE t; --'"
