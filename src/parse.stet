// Reads a description's tables. README.md gives the language.
import ./parse_copy { WrittenCopy }
import ./parse_kind
import ./parse_where { Written }
import ./schema { Column, Count, Percent, Place, Schema, Table, Unique }
import ./refusal
import ./tokens { Line }

const default_empty_percent = 20

pub fn schema(text: Str) -> Schema {
  lines = tokens.split(text)
  table_names = lines.filter_map(table_name)
  var tables = List<Table>(), conditions = Map<Place, List<Written>>()
  var copies = List<List<WrittenCopy>>()
  for unread in lines {
    var line = copy unread
    if line.eat("table") {
      table = read_heading(edit line)
      if tables.any(other => is_same_name(other.name, table.name)) {
        fail line.mistake("there's already a table called {table.name}")
      }

      tables.push(table)
      copies.push([])
    } else {
      if tables.is_empty() { fail line.expected("`table`") }
      last = tables.size - 1
      edit table = tables[last]
      if line.eat("unique") {
        add_unique_list(edit table, edit line, copies[last])
      } else {
        name = read_column_name(edit line, table, copies[last])
        if line.eat("copy") {
          copies[last].push(parse_copy.read(edit line, name))
        } else {
          place = Place { table: last, column: table.columns.size }
          conditions[place] = add_column(edit table, edit line, name, table_names)
        }
      }
    }

    line.need_end()
  }

  if tables.is_empty() { fail refusal.mistake(1, "there are no tables") }
  described = parse_copy.resolve(Schema { tables }, copies)
  for table in described.tables {
    if table.columns.is_empty() {
      fail refusal.mistake(table.line, "{table.name} has no columns")
    }
  }

  parse_where.resolve(described, conditions)
}

// A reference may name a table that's described further down, so the names are read first.
fn table_name(unread: Line) -> Text? {
  var line = copy unread
  if line.eat("table") { line.need_name() } else { none }
}

// Some databases and file systems don't tell upper case from lower.
fn is_same_name(first: Str, second: Str) -> Bool { first.equals_no_case_ascii(second) }

fn read_heading(edit line: Line) -> Table {
  name = line.need_name()
  if line.is_at_end() { return Table { name, line: line.number, rows: none } }
  rows = parse_kind.read_counts(edit line)
  if not line.eat("row") { line.need("rows") }
  Table { name, line: line.number, rows }
}

fn read_column_name(edit line: Line, table: Table, copies: [WrittenCopy]) -> Text {
  name = line.need_name()
  if table.columns.any(other => is_same_name(other.name, name))
      or copies.any(other => is_same_name(other.name, name)) {
    fail line.mistake("{table.name} already has a column called {name}")
  }

  name
}

// Returns the column's conditions, which may name columns that haven't been read yet.
fn add_column(edit table: Table, edit line: Line, name: Str, table_names: [Text]) -> List<Written> {
  var is_key = line.eat("key"), is_unique = false
  kind = if is_key { :serial } else { parse_kind.read(edit line, table_names) }
  conditions = if kind is :reference(_) { parse_where.read(edit line) } else { [] }
  var column = Column { name, line: line.number, kind }
  while not line.is_at_end() {
    if line.eat("key") {
      is_key = true
    } else if line.eat("unique") {
      is_unique = true
    } else if not column.is_optional() and line.eat("optional") {
      column.empty_percent = read_empty_percent(edit line)
    } else {
      fail line.expected("`key`, `unique`, `optional` or the end of the line")
    }
  }

  position = table.columns.size
  if is_key {
    if column.is_optional() { fail line.mistake("a key can't be optional") }
    if table.key is not none { fail line.mistake("{table.name} already has a key") }
    table.key = position
  }

  table.columns.push(column)
  if is_key or is_unique {
    table.uniques.push(Unique { line: line.number, columns: [position] })
  }

  conditions
}

// Reads what may follow `optional`, as in "5% empty".
fn read_empty_percent(edit line: Line) -> Percent {
  number =
    line.eat_as(word => (try word.strip_suffix("%")).to_int()) else return default_empty_percent
  line.need("empty")
  Percent.of(number) else fail line.mistake("a share has to be from 0% to 100%")
}

// Reads what follows `unique` at the start of a line, as in "order_id, product_id".
fn add_unique_list(edit table: Table, edit line: Line, copies: [WrittenCopy]) {
  var columns = List<Size>()
  while columns.is_empty() or line.eat_comma() {
    name = line.need_name()
    if copies.any(other => other.name == name) {
      fail parse_copy.misplaced(line.number, name, "a unique list")
    }

    position = table.find_column(name)
      else fail line.mistake("{table.name} has no column called {name} above this line")
    if columns.has(position) { fail line.mistake("{name} is listed twice") }
    columns.push(position)
  }

  // If some of a list's columns are unique by themselves, then so is the list.
  if table.uniques.any(other => other.columns.all(column => columns.has(column))) { return }
  table.uniques.retain(other => not columns.all(column => other.columns.has(column)))

  for position in columns {
    column = table.columns[position]
    if table.unique_with(position) is some(other) {
      fail line.mistake(
        "{column.name} is in the unique list on line {other.line}, and can't be in two"
      )
    }

    if columns.size > 1 and column.is_optional() {
      fail line.mistake("{column.name} is optional, so it can't be in a unique list")
    }
  }

  table.uniques.push(Unique { line: line.number, columns })
}
