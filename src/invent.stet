// Invents the rows, a column at a time.
import random { Rng }
import ./chance
import ./counts
import ./database { Cells, Database, Rows }
import ./deal { Deck }
import ./references
import ./schema { Column, Count, Schema, Table }
import ./words

pub fn database(schema: Schema, seed: u64) -> Database {
  plan = references.plan(schema)
  row_counts = counts.choose(schema, plan, seed)
  tables = List.filled_by(schema.tables.size, index => {
    Job { table: schema.tables[index], index, counts: row_counts, seed }.rows()
  })

  Database { schema, tables, plan }
}

// All that one table's rows depend on. Of the counts, only its own and its targets' matter.
type Job { table: read Table, index: Size, counts: [Count], seed: u64 }

fn Job.count(self) -> Count { @counts[@index] }

fn Job.rows(self) -> Rows {
  Rows { count: @count(), columns: List.filled_by(@table.columns.size, column => @cells(column)) }
}

fn Job.cells(self, position: Size) -> Cells {
  column = @table.columns[position]
  var rng = chance.stream(@seed, @table.name, column.name)
  filled = choose_rows(edit rng, @filled_count(column), @count())
  span = column.kind.cells(@counts)
  values = match column.kind {
    :serial => filled.map(row => row + 1)
    :number(_) | :boolean | :choice(_) | :pattern(_) => {
      filled.map(_ => rng.between(span.low, span.high))
    }
    :words(topic) => {
      people = @people(position)
      filled.map(row => words.of_person(topic, people[row]) else rng.between(span.low, span.high))
    }
    :reference(reference) if reference.target == @index => {
      var wants_parent = List.filled(@count(), false)
      for row in filled { wants_parent[row] = true }
      return deal.parents(edit rng, wants_parent, reference.uses.high)
    }
    :reference(reference) => {
      deck = Deck { size: span.size(), uses: reference.uses }
      var dealt = deal.rows(edit rng, filled.size, [deck], false)
      if @is_grouped_by(position) { dealt.sort_by_int(row => row[0]) }
      dealt.map(row => row[0])
    }
  }

  place(values, filled, @count())
}

// How many rows get a value. An optional column's share of empty rows gives way to the demands.
fn Job.filled_count(self, column: Column) -> Count {
  empty_percent = column.empty_percent else return @count()
  wished = @count() - (@count() * empty_percent + 50) / 100
  :reference(reference) = column.kind else return wished
  targets = @counts[reference.target]
  wished.clamp(reference.uses.low * targets, reference.uses.high * targets)
}

// Rows stay together by their first reference with a minimum, as an order's lines do.
fn Job.is_grouped_by(self, position: Size) -> Bool {
  position == @table.columns.find_where(column => {
    column.kind is :reference(reference) and reference.uses.low > 0
  })
}

// Picks `count` of the rows, in rising order.
fn choose_rows(edit rng: Rng, count: Count, rows: Count) -> List<Size> {
  require count <= rows

  var chosen = List<Size>()
  for row in 0..rows {
    if rng.below(rows - row) < count - chosen.size { chosen.push(row) }
  }

  chosen
}

// Puts each value in its row, and leaves the other rows empty.
fn place(values: [Int], filled: [Size], rows: Count) -> Cells {
  require values.size == filled.size

  var cells: Cells = List.filled(rows, none)
  for index, row in filled { cells[row] = values[index] }
  cells
}

// A row's names and email belong to one person. A second column with the same topic, such as an
// emergency contact, gets a second person.
fn Job.people(self, column: Size) -> List<Size> {
  earlier = @table.columns[..column].count(other => other.kind == @table.columns[column].kind)
  var rng = chance.stream(@seed, @table.name, "person {earlier}")
  List.filled_by(@count(), _ => rng.below(words.person_count))
}
