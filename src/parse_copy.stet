// Reads what follows `copy`, as in "product_id.price".
import ./refusal
import ./schema { Copied, Place, Schema, Table }
import ./tokens { Line }

// A copy whose names haven't been looked up.
pub data WrittenCopy { name: Text, line: Int, via: Text, column: Text }

pub fn read(edit line: Line, name: Str) -> WrittenCopy {
  (via, column) = line.eat_as(tokens.path_of) else fail line.expected("REFERENCE.COLUMN")
  WrittenCopy { name, line: line.number, via, column }
}

// Gives each table its copies, once every table has been read. `written` has a list for each.
pub fn resolve(take unresolved: Schema, written: [List<WrittenCopy>]) -> Schema {
  var schema = unresolved
  for table in 0..written.size {
    schema.tables[table].copies = written[table].map(own => look_up(schema, table, own, written))
  }

  schema
}

fn look_up(schema: Schema, index: Size, own: WrittenCopy, all: [List<WrittenCopy>]) -> Copied {
  table = schema.tables[index]
  if all[index].any(other => other.name == own.via) {
    fail misplaced(own.line, own.via, "another copy")
  }

  via = table.find_reference(own.via)
    else fail refusal.mistake(own.line, "{table.name} has no reference called {own.via}")
  target = schema.reference(Place { table: index, column: via }).target
  if all[target].any(other => other.name == own.column) {
    fail misplaced(own.line, own.column, "another copy")
  }

  owner = schema.tables[target]
  column = owner.find_column(own.column)
    else fail refusal.mistake(own.line, "{owner.name} has no column called {own.column}")
  Copied { name: own.name, line: own.line, via, column }
}

// For a name on this line that's about to be looked up in `table`.
pub fn forbid(table: Table, name: Str, line: Int, wish: Str) {
  if table.copies.any(copied => copied.name == name) { fail misplaced(line, name, wish) }
}

pub fn misplaced(line: Int, name: Str, wish: Str) -> refusal.Refusal {
  refusal.mistake(line, "{name} is a copy, so it can't be named in {wish}")
}
