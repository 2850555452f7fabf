// Invents the rows, a column at a time.
import random { Rng }
import ./chance
import ./database { Cells, Database, Rows }
import ./schema { Column, Count, Schema, Table }
import ./words

pub fn database(schema: Schema, seed: u64) -> Database {
  Database { schema, tables: schema.tables.map(table => invent_rows(table, seed)) }
}

fn invent_rows(table: Table, seed: u64) -> Rows {
  columns = List.filled_by(table.columns.size, index => {
    column = table.columns[index]
    var rng = chance.stream(seed, table.name, column.name)
    filled = choose_rows(edit rng, wished_filled(column, table.rows), table.rows)
    values = match column.kind {
      :serial => filled.map(row => row + 1)
      :words(topic) => {
        people = people_for(table, index, seed)
        filled.map(row => words.of_person(topic, people[row]) else rng.below(words.variety(topic)))
      }
      :number(_) | :boolean | :choice(_) | :pattern(_) => {
        span = column.kind.cells()
        filled.map(_ => rng.between(span.low, span.high))
      }
    }

    place(values, filled, table.rows)
  })

  Rows { count: table.rows, columns }
}

// How many rows should have a value, going by the column's share of empty ones.
fn wished_filled(column: Column, rows: Count) -> Count {
  rows - (rows * (column.empty_percent else 0) + 50) / 100
}

// Picks `count` of the rows, in rising order.
fn choose_rows(edit rng: Rng, count: Count, rows: Count) -> List<Size> {
  require count <= rows

  var chosen = List<Size>()
  for row in 0..rows {
    if rng.below(rows - row) < count - chosen.size { chosen.push(row) }
  }

  chosen
}

// Puts each value in its row, and leaves the other rows empty.
fn place(values: [Int], filled: [Size], rows: Count) -> Cells {
  require values.size == filled.size

  var cells: Cells = List.filled(rows, none)
  for index, row in filled { cells[row] = values[index] }
  cells
}

// A row's names and email belong to one person. A second column with the same topic, such as an
// emergency contact, gets a second person.
fn people_for(table: Table, column: Size, seed: u64) -> List<Size> {
  earlier = table.columns[..column].count(other => other.kind == table.columns[column].kind)
  var rng = chance.stream(seed, table.name, "person {earlier}")
  List.filled_by(table.rows, _ => rng.below(words.person_count))
}
