// A plain model of a database, which loads a sample's SQL and judges its rows by the sample alone.
import graph
import random { Rng }
import time
import ./helpers { complaint, invented }
import ./samples { Column, Range, Table, Time }
import ./sql_output

// Each value is held as SQL writes it.
pub type Row = List<Text>
pub type Loaded = List<List<Row>>

pub data Flaw { text: Text }

// Draws samples until one is accepted. Other tests judge the refusals.
pub fn draw_accepted(edit rng: Rng, seed: u64, prefix: Str = "t") -> List<Table> {
  for _ in 0..200 {
    var tables = samples.draw(edit rng, 18, prefix)
    samples.add_orders(edit rng, edit tables)
    if complaint(samples.describe(tables), seed) == "accepted" { return tables }
  }

  panic("nothing is accepted")
}

pub fn statements(description: Str, seed: u64) -> List<Text> {
  var sql = List<u8>()
  sql_output.write(invented(description, seed), bytes => sql.extend(bytes))
  (sql.utf8() else panic("SQL is text")).lines().map(line => "{line}")
}

// Whether the statement is about a table whose name starts with this.
pub fn is_about(statement: Str, prefix: Str) -> Bool {
  statement.starts_with("INSERT INTO \"{prefix}") or statement.starts_with("UPDATE \"{prefix}")
}

// Splits a statement into words, names and literals, and leaves out the punctuation.
fn tokens(statement: Str) -> List<Text> {
  var found = List<Text>(), token = "", is_quoted = false
  for char in statement.chars {
    if char == '\'' { is_quoted = not is_quoted }
    if is_quoted or char is not ' ' | ',' | '(' | ')' | ';' | '"' {
      token.push_char(char)
    } else if not token.is_empty() {
      found.push(replace(edit token, ""))
    }
  }

  found
}

fn need(is_true: Bool, complaint: Str) {
  if not is_true { fail Flaw { text: complaint } }
}

// Runs the statements one at a time, and checks each row as its statement runs.
pub fn load(tables: [Table], sql: [Text]) -> Loaded {
  need(sql.first() == "BEGIN;" and sql.last() == "COMMIT;", "it isn't one transaction")
  var loaded = List.filled(tables.size, List<Row>())
  for statement in sql[1..sql.size - 1] {
    words = tokens(statement)
    name = if words[0] == "INSERT" { words[2] } else { words[1] }
    index = tables.find_where(table => table.name == name) else fail Flaw { text: statement }
    names = column_names(tables[index])
    if words is ["UPDATE", _, "SET", ..] {
      ["WHERE", key_column, "=", key] = words.last_items(4) else fail Flaw { text: statement }
      need(names.find(key_column) == tables[index].key(), "{statement} doesn't go by the key")
      at = row_with_key(tables, loaded, index, key) else fail Flaw { text: "{statement} is lost" }
      var row = copy loaded[index][at]
      for change in words[3..words.size - 4].chunks(3) {
        [column, "=", value] = change else fail Flaw { text: statement }
        row[names.find(column) else fail Flaw { text: statement }] = value
      }

      check_row(tables, loaded, index, row, at)
      loaded[index][at] = row

      // Other rows' conditions may read this cell.
      for other, rows in loaded {
        for stored in rows { check_conditions(tables, loaded, other, stored) }
      }
    } else {
      start = ["INSERT", "INTO", name] + names + ["VALUES"]
      need(words.size == start.size + names.size and words[..start.size] == start, statement)
      row = copy words[start.size..]
      check_row(tables, loaded, index, row, loaded[index].size)
      check_conditions(tables, loaded, index, row)
      loaded[index].push(row)
    }

    check_copies(tables, loaded, is_final: false)
  }

  check_copies(tables, loaded, is_final: true)
  loaded
}

pub fn column_names(table: Table) -> List<Text> {
  List.filled_by(table.columns.size + table.copies.size, at => "c{at}")
}

pub fn row_with_key(tables: [Table], loaded: Loaded, index: Size, key: Str) -> Size? {
  column = try tables[index].key()
  loaded[index].find_where(row => row[column] == key)
}

// What a database would check, of a row that's about to be stored at `position`.
fn check_row(tables: [Table], loaded: Loaded, index: Size, row: Row, position: Size) {
  for at, column in tables[index].columns {
    path = "{tables[index].name}.c{at}"
    if row[at] == "NULL" {
      need(column.is_optional(), "{path} is empty")
    } else if column.kind is :reference(reference) {
      is_loaded = row_with_key(tables, loaded, reference.target, row[at]) is not none
      need(is_loaded, "{path} refers to {row[at]}, which isn't loaded")
    } else if column.kind is :plain(plain) and not plain.literals.is_empty() {
      need(plain.literals.has(row[at]), "{path} can't be {row[at]}")
    }
  }

  for set in tables[index].unique_sets() {
    for other_position, other in loaded[index] {
      is_alike = set.all(at => row[at] != "NULL" and row[at] == other[at])
      need(other_position == position or not is_alike, "{tables[index].name} repeats {set}")
    }
  }
}

// A column of the row that a reference leads to, which is NULL if the reference is.
fn value_through(
  tables: [Table],
  loaded: Loaded,
  index: Size,
  row: Row,
  via: Size,
  column: Size,
) -> Text {
  if row[via] == "NULL" { return "NULL" }
  target = samples.target_of(tables[index].columns[via]) else panic("that's a reference")
  loaded[target][row_with_key(tables, loaded, target, row[via]) else panic("it's loaded")][column]
}

fn check_conditions(tables: [Table], loaded: Loaded, index: Size, row: Row) {
  for at, column in tables[index].columns {
    :reference(reference) = column.kind else continue
    if row[at] == "NULL" { continue }
    for condition in reference.conditions {
      left = value_through(tables, loaded, index, row, at, condition.left)
      right = if condition.via is some(via) {
        value_through(tables, loaded, index, row, via, condition.right)
      } else {
        row[condition.right]
      }

      are_equal = left != "NULL" and right != "NULL" and left == right
      need(are_equal == condition.is_equal, "{tables[index].name}.c{at} disagrees in {row}")
    }
  }
}

// Between statements, a copy may still be empty if it's in a circle with its original. An original
// that's a reference has been checked, so a copy that equals it refers to a row that's loaded.
fn check_copies(tables: [Table], loaded: Loaded, is_final: Bool) {
  for index, table in tables {
    for at, copied in table.copies {
      column = table.columns.size + at
      target = samples.target_of(table.columns[copied.via]) else panic("that's a reference")
      beyond = graph.reachable([target], from => tables[from].columns.filter_map(samples.target_of))
      may_wait = not is_final and beyond.has(index)
      for row in loaded[index] {
        original = value_through(tables, loaded, index, row, copied.via, copied.column)
        need(
          row[column] == original or (may_wait and row[column] == "NULL"),
          "{table.name}.c{column} isn't {original} in {row}",
        )
      }
    }
  }
}

// Checks the wishes that a database wouldn't.
pub fn check_wishes(tables: [Table], loaded: Loaded) {
  for index, table in tables {
    rows = loaded[index]
    need(
      table.rows is none or table.rows?.has(rows.size) == true,
      "{table.name} has {rows.size} rows",
    )
    for at, column in table.columns {
      if column.kind is :reference(reference) {
        for times in uses(tables, loaded, index, at) {
          is_allowed = reference.least <= times <= (reference.most else times)
          need(is_allowed, "{table.name}.c{at} refers to a row {times} times")
        }
      } else if column.kind is :time(wish) {
        for row in rows.filter(row => row[at] != "NULL") {
          need(
            is_in_time(tables, loaded, index, row, at, wish),
            "{table.name}.c{at} is wrong in {row}",
          )
        }
      }
    }
  }
}

// How often this reference refers to each row of its target.
pub fn uses(tables: [Table], loaded: Loaded, index: Size, at: Size) -> List<Int> {
  target = samples.target_of(tables[index].columns[at]) else panic("that's a reference")
  key = tables[target].key() else panic("a target has a key")
  loaded[target].map(parent => loaded[index].count(row => row[at] == parent[key]))
}

fn is_in_time(
  tables: [Table],
  loaded: Loaded,
  index: Size,
  row: Row,
  at: Size,
  wish: Time,
) -> Bool {
  later = moment(row[at])
  if row[at].has(' ') != wish.has_clock { return false }
  if not expected_days(tables, index, wish).has(day_of(row[at])) { return false }
  for earlier in wish.after {
    literal = followed(tables, loaded, index, row, earlier) else continue
    if literal == "NULL" or later <= moment(literal) { return false }
    gap = wish.gap else continue
    start = if wish.has_clock { moment(literal) } else { time.date(moment(literal)).start_of_day() }
    if not 24h * gap.low <= later - start <= 24h * gap.high { return false }
  }

  true
}

// A date with no range is expected on the days that its gap leads to, even in a row where it has
// nothing to follow.
fn expected_days(tables: [Table], index: Size, wish: Time) -> Range {
  if wish.days is some(days) { return days }
  ([earlier], some(gap)) = (wish.after, wish.gap) else panic("a date has a range or a gap")
  owner = samples.earlier_table(tables, index, earlier)
  :time(time) = tables[owner].columns[earlier.column].kind else panic("a date follows a date")
  before = expected_days(tables, owner, time)
  Range { low: before.low + gap.low, high: before.high + gap.high }
}

// The date that this row has to follow, or none if the reference to it is empty.
pub fn followed(
  tables: [Table],
  loaded: Loaded,
  index: Size,
  row: Row,
  earlier: samples.Earlier,
) -> Text? {
  via = earlier.via else return row[earlier.column]
  target = samples.earlier_table(tables, index, earlier)
  loaded[target][try row_with_key(tables, loaded, target, row[via])][earlier.column]
}

fn moment(literal: Str) -> Moment {
  text = literal.trim_chars("'")
  full = if text.has(' ') { text.replace(" ", "T") } else { "{text}T00:00:00" }
  time.parse("{full}Z") else panic("that's a time")
}

pub fn day_of(literal: Str) -> Int {
  (moment(literal) - moment("2023-12-31")).seconds().floor_div(86_400)
}

// What's wrong with the SQL for a sample, if anything.
pub fn flaw(tables: [Table], seed: u64) -> Text? {
  description = samples.describe(tables)
  sql = statements(description, seed)
  check_wishes(tables, load(tables, sql)) catch found { return "{found.text}, in\n{description}" }
  none
}

// Shuffles two unrelated samples into one description, and expects each to get the rows that it
// gets by itself. The names of `ours` start with t, and those of `theirs` with u.
pub fn expect_independent(edit rng: Rng, ours: List<Table>, theirs: List<Table>, seed: u64) {
  var parts = ours.map(table => samples.describe_table(ours, table))
    + theirs.map(table => samples.describe_table(theirs, table))
  rng.shuffle(edit parts)

  together = statements(parts.join(""), seed)
  for (tables, other_prefix) in [(ours, "u"), (theirs, "t")] {
    own = together.filter(line => not is_about(line, other_prefix))
    expect load(tables, own) == load(tables, statements(samples.describe(tables), seed))
  }
}
