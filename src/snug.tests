// Rows that exist show that a description is possible, at sizes that no exhaustive search reaches.
// So this fits a description as snugly as it can around some rows, and asks for new ones.
import random
import ./helpers { complaint }
import ./model { Loaded }
import ./samples { Column, Range, Reference, Table, Time }

fn range_of(numbers: [Int]) -> Range? { Range { low: try numbers.min(), high: try numbers.max() } }

pub fn snug(tables: [Table], loaded: Loaded) -> List<Table> {
  var fitted = copy tables
  for index, edit table in fitted {
    table.rows = range_of([loaded[index].size])
    for at, edit column in table.columns { column = snug_column(tables, loaded, index, at) }
  }

  fitted
}

fn snug_column(tables: [Table], loaded: Loaded, index: Size, at: Size) -> Column {
  var column = copy tables[index].columns[at]
  rows = loaded[index].filter(row => row[at] != "NULL")
  if column.kind is :reference(reference)
      and range_of(model.uses(tables, loaded, index, at)) is some(uses) {
    column.kind = :reference(Reference { ..reference, least: uses.low, most: uses.high })
  }

  if column.kind is :time(time) {
    // An `after` that applies to none of these rows may be one that no row could meet.
    after = time.after.filter(earlier => {
      rows.any(row => model.followed(tables, loaded, index, row, earlier) is not none)
    })

    days = range_of(rows.map(row => model.day_of(row[at]))) else Range { low: 1, high: 1 }
    column.kind =
      :time(Time { ..time, days, after, gap: if after.is_empty() { none } else { time.gap } })
  }

  column.is_unique = Set.of(rows.map(row => row[at])).size == rows.size
  column
}

test "a description that some rows meet is accepted, however snugly they do" (seed: u64) {
  var rng = random.new(seed)
  for _ in 0..10 {
    tables = model.draw_accepted(edit rng, seed)
    fitted = snug(tables, model.load(tables, model.statements(samples.describe(tables), seed)))
    other_seed = rng.next()
    expect complaint(samples.describe(fitted), other_seed) == "accepted"
    expect model.flaw(fitted, other_seed) == none
  }
}
