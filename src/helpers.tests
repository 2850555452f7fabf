// What the tests of several modules share.
import ./database { Database }
import ./invent
import ./parse

pub fn invented(description: Str, seed: u64 = 1) -> Database {
  invent.database(parse.schema(description), seed)
}

// The message with which a description, in a file called f, is refused.
pub fn complaint(description: Str, seed: u64 = 1) -> Text {
  _ = invented(description, seed) catch refused { return refused.message("f") }
  "accepted"
}

// The same for a description that was drawn, which a failing test then shows too.
pub fn verdict(description: Str, seed: u64) -> Text {
  outcome = complaint(description, seed)
  if outcome == "accepted" { outcome } else { "{description}\n{outcome}" }
}

// The values of a column such as "orders.id", as they're written. An empty cell is "".
pub fn values(database: Database, path: Str) -> List<Text> {
  (table_name, some(column_name)) = path.cut('.') else panic("a path has a dot")
  table =
    database.schema.tables.find_where(each => each.name == table_name) else panic("no such table")
  described = database.schema.tables[table]
  fields = described.fields()
  field =
    fields.first_where(each => described.name_of(each) == column_name) else panic("no such column")
  List.filled_by(database.tables[table].count, row => {
    match database.field_value(table, field, row) {
      :null => ""
      :bare(text) | :text(text) => text
    }
  })
}

pub fn distinct(texts: [Text]) -> List<Text> { Set.of(texts).keys().sorted() }
