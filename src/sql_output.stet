// Writes the rows as one transaction of standard SQL.
import ./database { Database, Value }

pub fn write<E>(database: Database, add: fn([u8]) fails E) {
  add("BEGIN;\n")
  for table in 0..database.tables.size { write_inserts(database, table, add) }
  add("COMMIT;\n")
}

fn write_inserts<E>(database: Database, index: Size, add: fn([u8]) fails E) {
  table = database.schema.tables[index]
  columns = table.columns.map(column => quoted(column.name)).join(", ")
  start = "INSERT INTO {quoted(table.name)} ({columns}) VALUES"
  for row in 0..database.tables[index].count {
    values = database.row(index, row)
    add("{start} ({values.map(literal).join(", ")});\n")
  }
}

// Every name is quoted, since "order" and "user" are reserved. No name has a quote in it.
fn quoted(name: Str) -> Text { "\"{name}\"" }

fn literal(value: Value) -> Text {
  match value {
    :null => "NULL"
    :bare(text) => text
    :text(text) => "'{text.replace("'", "''")}'"
  }
}

expect literal(:text("'); DROP TABLE t; --")) == "'''); DROP TABLE t; --'"
