// Writes the rows as one transaction of standard SQL.
import ./database { Database, Value }
import ./load_order { Link }

pub fn write<E>(database: Database, add: fn([u8]) fails E) {
  add("BEGIN;\n")
  for table in database.plan.order { write_inserts(database, table, add) }
  for link in database.plan.deferred { write_updates(database, link, add) }
  add("COMMIT;\n")
}

fn write_inserts<E>(database: Database, index: Size, add: fn([u8]) fails E) {
  table = database.schema.tables[index]
  columns = table.columns.map(column => quoted(column.name)).join(", ")
  start = "INSERT INTO {quoted(table.name)} ({columns}) VALUES"
  deferred = database.plan.deferred.filter(link => link.table == index)
  for row in 0..database.tables[index].count {
    var values = database.row(index, row)
    for link in deferred { values[link.column] = :null }
    add("{start} ({values.map(literal).join(", ")});\n")
  }
}

// A table in a circle is referred to, so it has a key by which to find each row.
fn write_updates<E>(database: Database, link: Link, add: fn([u8]) fails E) {
  table = database.schema.tables[link.table]
  key = database.key_of(link.table)
  start = "UPDATE {quoted(table.name)} SET {quoted(table.columns[link.column].name)}"
  for row in 0..database.tables[link.table].count {
    value = database.value(link.table, link.column, row)
    if value is :null { continue }
    row_key = literal(database.value(link.table, key, row))
    add("{start} = {literal(value)} WHERE {quoted(table.columns[key].name)} = {row_key};\n")
  }
}

// Every name is quoted, since "order" and "user" are reserved. No name has a quote in it.
fn quoted(name: Str) -> Text { "\"{name}\"" }

fn literal(value: Value) -> Text {
  match value {
    :null => "NULL"
    :bare(text) => text
    :text(text) => "'{text.replace("'", "''")}'"
  }
}

expect literal(:text("'); DROP TABLE t; --")) == "'''); DROP TABLE t; --'"
