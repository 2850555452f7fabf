// What the tests of several modules share.
import ./database { Database }
import ./invent
import ./parse

pub fn invented(description: Str, seed: u64 = 1) -> Database {
  invent.database(parse.schema(description), seed)
}

// The message with which a description, in a file called f, is refused.
pub fn complaint(description: Str, seed: u64 = 1) -> Text {
  _ = invented(description, seed) catch refused { return refused.message("f") }
  "accepted"
}

// The same, if it's only read.
pub fn parse_complaint(description: Str) -> Text {
  _ = parse.schema(description) catch refused { return refused.message("f") }
  "accepted"
}

// For a description that was drawn, which a failing test has to show. It's none if what was `found`
// for it is as `expected`.
pub fn mismatch<T: Equal + Shown>(description: Str, found: T, expected: T) -> Text? {
  if found == expected { none } else { "{description}\nexpected {expected}, but found {found}" }
}

// The table of a column such as "orders.id", and the column's name.
fn split(database: Database, path: Str) -> (Size, Text) {
  (table_name, some(column_name)) = path.cut('.') else panic("a path has a dot")
  table =
    database.schema.tables.find_where(each => each.name == table_name) else panic("no such table")
  (table, column_name)
}

// The values of a column such as "orders.id", as they're written. An empty cell is "".
pub fn values(database: Database, path: Str) -> List<Text> {
  (table, column_name) = split(database, path)
  described = database.schema.tables[table]
  fields = described.fields()
  field =
    fields.first_where(each => described.name_of(each) == column_name) else panic("no such column")
  List.filled_by(database.tables[table].count, row => {
    match database.field_value(table, field, row) {
      :null => ""
      :bare(text) | :text(text) => text
    }
  })
}

pub fn empty_count(database: Database, path: Str) -> Int {
  values(database, path).count(value => value == "")
}

pub fn filled_count(database: Database, path: Str) -> Int {
  values(database, path).count(value => value != "")
}

// For each cell of a reference, the column `path` in the row that has that key. It's "" if the
// reference is empty. This goes by the values as they're written, as a database would.
pub fn looked_up(database: Database, reference: Str, path: Str) -> List<Text> {
  target = database.schema.tables[split(database, path).0]
  key = target.columns[target.key else panic("a target has a key")].name
  found = values(database, path)
  var by_key = Map<Text, Text>()
  for row, value in values(database, "{target.name}.{key}") { by_key[value] = found[row] }
  values(database, reference).map(cell => if cell == "" { "" } else { by_key[cell] })
}

pub fn distinct(texts: [Text]) -> List<Text> { Set.of(texts).keys().sorted() }
