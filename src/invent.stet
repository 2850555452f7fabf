// Invents the rows, a column at a time.
import random { Rng }
import ./chance
import ./database { Cells, Database, Rows }
import ./schema { Column, Count, Schema, Table }

pub fn database(schema: Schema, seed: u64) -> Database {
  Database { schema, tables: schema.tables.map(table => invent_rows(table, seed)) }
}

fn invent_rows(table: Table, seed: u64) -> Rows {
  columns = table.columns.map(column => {
    var rng = chance.stream(seed, table.name, column.name)
    cells = draw(edit rng, column, wished_filled(column, table.rows))
    scatter(edit rng, cells, table.rows)
  })

  Rows { count: table.rows, columns }
}

// How many rows should have a value, going by the column's share of empty ones.
fn wished_filled(column: Column, rows: Count) -> Count {
  rows - (rows * (column.empty_percent else 0) + 50) / 100
}

fn draw(edit rng: Rng, column: Column, count: Count) -> List<Int> {
  if column.kind is :serial { return List.filled_by(count, row => row + 1) }
  span = column.kind.cells()
  List.filled_by(count, _ => rng.between(span.low, span.high))
}

// Spreads the values over the rows, in their order, and leaves the other rows empty.
fn scatter(edit rng: Rng, values: [Int], rows: Count) -> Cells {
  require values.size <= rows

  var cells = Cells(), used = 0
  for row in 0..rows {
    is_filled = rng.below(rows - row) < values.size - used
    cells.push(if is_filled { values[used] } else { none })
    if is_filled { used += 1 }
  }

  cells
}
