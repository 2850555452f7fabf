// Draws a table with a unique list, where dates leave only some rows of each target usable. Just
// how many is known, and so is the number of different rows that the list can make.
import random { Rng }
import ./helpers { complaint, mismatch }
import ./model
import ./samples { Column, Earlier, Plain, Range, Reference, Table, Time, one_in }

// The list's table has its date on this day or before, so a usable row has an earlier one.
const last_day = 13

fn exactly(count: Int) -> Range { Range { low: count, high: count } }

fn dates(low: Int, high: Int) -> Time { Time { days: Range { low, high } } }

// A target has its date, and then its key.
fn add_target(edit tables: List<Table>, count: Int, date: Column) -> Column {
  key = Column { kind: :plain(Plain { text: "serial" }), is_key: true }
  tables.push(Table { name: "t{tables.size}", rows: exactly(count), columns: [date, key] })
  Column { kind: :reference(Reference { target: tables.size - 1 }) }
}

// Adds a table that takes `count` rows of a target, and makes their dates too late for the list.
fn add_rival(edit tables: List<Table>, reference: Column, count: Int) {
  after = [Earlier { via: 0, column: 0 }]
  date = Column { kind: :time(Time { ..dates(30, 31), after, gap: Range { low: 1, high: 5 } }) }
  columns = [Column { ..reference, is_unique: true }, date]
  tables.push(Table { name: "t{tables.size}", rows: exactly(count), columns })
}

// Returns a column with `usable` values, and whether the list's date follows through it.
fn draw_column(edit rng: Rng, edit tables: List<Table>, usable: Int) -> (Column, Bool) {
  spare = rng.between(0, 12)
  any_day = Column { kind: :time(dates(1, 31)) }
  match rng.below(5) {
    0 => (Column { kind: :plain(Plain { text: "number 1 to {usable}" }) }, false)
    1 => (add_target(edit tables, usable, any_day), false)
    2 => {
      each_day = dates(last_day - usable, last_day - 1 + spare)
      (
        add_target(edit tables, usable + spare, Column { kind: :time(each_day), is_unique: true }),
        true,
      )
    }
    else => {
      reference = add_target(edit tables, usable + spare, any_day)
      if spare > 0 { add_rival(edit tables, reference, spare) }
      (reference, true)
    }
  }
}

// Returns the tables, of which the last has the list, and the most rows that it can have.
fn draw(edit rng: Rng) -> (List<Table>, Int) {
  var tables = List<Table>(), table = Table { name: "listed", rows: none }
  var time = dates(1, last_day), most = 1
  size = rng.between(2, 3)
  for at in 0..size {
    usable = rng.between(1, if size == 2 { 12 } else { 5 })
    (column, is_followed) = draw_column(edit rng, edit tables, usable)
    table.columns.push(column)
    if is_followed { time.after.push(Earlier { via: at, column: 0 }) }
    most *= usable
  }

  table.columns.push(Column { kind: :time(time) })
  table.lists = [List.filled_by(size, at => Size(at))]
  (tables + [table], most)
}

fn with_count(tables: [Table], count: Int) -> List<Table> {
  var changed = copy tables
  changed[changed.size - 1].rows = exactly(count)
  changed
}

test "a unique list gets as many rows as its usable values can make, and no more" (seed: u64) {
  set_time_limit(120s)
  var rng = random.new(seed)
  for _ in 0..3 {
    (tables, most) = draw(edit rng)
    fitting = with_count(tables, if one_in(edit rng, 2) { most } else { rng.between(1, most) })
    description = samples.describe(fitting)
    expect mismatch(description, complaint(description, seed), "accepted") == none
    expect model.flaw(fitting, seed) == none
    expect complaint(samples.describe(with_count(tables, most + 1)), seed) != "accepted"
  }
}
