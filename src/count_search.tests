// Judges the refusals of counts, by trying every way to fill a sample's tables.
import random
import ./helpers { invented, mismatch }
import ./samples { Column, Range, Table }

const max_rows = 3

// Tries every count for each table that `counts` doesn't have yet.
fn is_possible(tables: [Table], counts: List<Int> = []) -> Bool {
  table = tables.get(counts.size) else return List
    .filled_by(tables.size, index => index)
    .all(index => can_fill(tables[index], index, counts))

  // A table with no count refers at most 3 times to each row of one that has a count.
  rows = table.rows else Range { low: 0, high: 3 * max_rows }
  for count in rows.low..=rows.high {
    if is_possible(tables, counts + [count]) { return true }
  }

  false
}

// Columns only constrain each other through a unique list, so each list is searched by itself.
fn can_fill(table: Table, index: Size, counts: [Int]) -> Bool {
  positions = List.filled_by(table.columns.size, at => Size(at))
  alone =
    positions.filter(at => not table.lists.any(list => list.has(at))).map(at => List.filled(1, at))
  (table.lists + alone).all(set => {
    columns = set.map(at => table.columns[at])
    search = Search { columns, index, counts }
    search.can_finish([], search.all_rows())
  })
}

type Search { columns: List<Column>, index: Size, counts: [Int] }

// Values are numbered from 0, and a reference's value is a row of its target.
type Row = List<Int?>

fn Search.value_count(self, column: Column) -> Int {
  enough = @counts[@index]
  match column.kind {
    :plain(plain) => if plain.literals.is_empty() { enough } else { plain.literals.size }
    :reference(reference) => @counts[reference.target]
    :time(time) => if time.days is some(days) and not time.has_clock {
      days.high - days.low + 1
    } else {
      enough
    }
  }
}

fn Search.all_rows(self) -> List<Row> {
  var rows: List<Row> = [[]]
  for column in @columns {
    var cells = List.filled_by(@value_count(column), value => some(Int(value)))
    if column.is_optional() { cells.insert(0, none) }
    rows = rows.flat_map(row => cells.map(cell => row + [cell]))
  }

  rows
}

// The rows are tried in rising order only. That loses nothing, even for a reference to earlier
// rows, since sorting such a column keeps each value below its row.
fn Search.can_finish(self, rows: List<Row>, choices: [Row]) -> Bool {
  if not @may_grow(rows) { return false }
  if rows.size == @counts[@index] { return true }
  for at, choice in choices {
    if @can_add(rows, choice) and @can_finish(rows + [choice], choices[at..]) { return true }
  }

  false
}

fn uses(rows: [Row], at: Size, cell: Int?) -> Int { rows.count(row => row[at] == cell) }

fn Search.can_add(self, rows: [Row], row: Row) -> Bool {
  if @columns.size > 1 and rows.has(row) { return false }
  for at, column in @columns {
    value = row[at] else continue

    // One value is as good as another, so they're taken into use in order.
    if value > 0 and uses(rows, at, value - 1) == 0 { return false }
    times = uses(rows, at, value) + 1
    if (column.is_key or column.is_unique) and times > 1 { return false }
    :reference(reference) = column.kind else continue
    if times > (reference.most else times) { return false }
    if reference.target == @index and value >= rows.size { return false }
  }

  true
}

// Whether the rows that are left could still give each target its minimum.
fn Search.may_grow(self, rows: [Row]) -> Bool {
  for at, column in @columns {
    :reference(reference) = column.kind else continue
    owed =
      List.filled_by(@value_count(column), value => max(reference.least - uses(rows, at, value), 0))
    if owed.sum() > @counts[@index] - rows.size { return false }
  }

  true
}

// Drops each demand whose line isn't named. A count that's dropped can be anything small.
fn only_lines(tables: [Table], named: [Int]) -> List<Table> {
  var kept = copy tables, line = 0
  for edit table in kept {
    line += 1
    if not named.has(line) { table.rows = Range { low: 0, high: max_rows + 1 } }

    var lists = List<List<Size>>()
    for at, list in table.lists {
      if named.has(line + table.columns.size + 1 + at) { lists.push(list) }
    }

    for at, edit column in table.columns {
      if named.has(line + 1 + at) { continue }
      column = if not lists.any(list => list.has(at)) {
        Column { kind: :plain(samples.Plain { text: "serial" }) }
      } else if samples.target_of(column) is some(target) {
        Column { kind: :reference(samples.Reference { target }) }
      } else {
        Column { kind: column.kind }
      }
    }

    line += table.columns.size + table.lists.size
    table.lists = lists
  }

  kept
}

test "counts are refused just when no rows would do, and the named lines are to blame" (seed: u64) {
  var rng = random.new(seed)
  for _ in 0..10 {
    tables = samples.draw(edit rng, max_rows)
    description = samples.describe(tables)
    _ = invented(description, seed) catch refused {
      expect mismatch(description, is_possible(tables), false) == none
      :conflict("these counts can't all hold", reasons) =
        refused else panic("{refused.message("f")}")
      named = only_lines(tables, reasons.map(reason => reason.line))
      expect mismatch(description, is_possible(named), false) == none
      continue
    }

    expect mismatch(description, is_possible(tables), true) == none
  }
}
