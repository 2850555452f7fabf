// Puts dates in order. Each one was drawn from its column's whole range, and is drawn again if it
// doesn't follow the earlier dates of its row.
import random { Rng }
import ./chance
import ./database { Database }
import ./date_order { Order }
import ./dated
import ./gaps
import ./room { Windows }
import ./schema { Span }

// Every time in a row's window has to leave room for these orders. In a column that has no windows,
// every time in its range does.
pub fn all(edit database: Database, orders: [Order], windows: Windows, seed: u64) {
  sort_inherited(edit database, orders)
  mend(edit database, orders, windows, seed)
}

// Draws again only the dates that are out of order, or outside their windows.
pub fn mend(edit database: Database, orders: [Order], windows: Windows, seed: u64) {
  usual = date_order.usual_times(database.schema, orders)
  needed = dated.needed(database.schema, orders)
  for column_orders in orders.chunks_by(order => order.later) {
    later = column_orders[0].later
    for order in column_orders.filter(order => order.is_inherited()) {
      if needed.has(later) { drop_undated_parents(edit database, order) }
    }

    purpose = "{database.schema.column(later).name} order"
    var rng = chance.stream(seed, database.schema.tables[later.table].name, purpose)
    for row in 0..database.tables[later.table].count {
      window = if windows.get(later) is some(by_row) {
        by_row[row]
      } else {
        database.schema.time(later).range
      }

      cell = ordered_cell(edit rng, edit database, column_orders, row, window, usual[later])
      database.tables[later.table].columns[later.column][row] = cell
    }
  }
}

// A row only refers to earlier rows of its table, so rising dates seldom have to be drawn again.
// Otherwise each generation would crowd closer to the end of the range.
fn sort_inherited(edit database: Database, orders: [Order]) {
  for order in orders.filter(order => order.is_inherited()) {
    edit cells = database.tables[order.later.table].columns[order.later.column]
    var falling = cells.filter_map(cell => cell).sorted_by(value => -value)
    for edit cell in cells {
      if cell is not none { cell = falling.pop() }
    }
  }
}

// A date that a required one may follow can't be emptied, so its row loses the parent instead.
fn drop_undated_parents(edit database: Database, order: Order) {
  reference = order.reference() else panic("an inherited order has a reference")
  for row in 0..database.tables[reference.table].count {
    parent = database.cell(reference, row) else continue
    if database.cell(order.later, row) is not none and database.cell(order.later, parent) is none {
      database.tables[reference.table].columns[reference.column][row] = none
    }
  }
}

// Returns the row's date. If an inherited order leaves no room for one, it empties that reference.
fn ordered_cell(
  edit rng: Rng,
  edit database: Database,
  orders: [Order],
  row: Size,
  window: Span,
  usual: Span,
) -> Int? {
  later = orders[0].later
  drawn = try database.seconds(later, row)
  var open = window

  // There's always room after the other orders, as long as they come first.
  for order in orders.sorted_by(order => order.is_inherited()) {
    // An empty reference leaves nothing to follow, but nothing follows an event that never
    // happened.
    earlier_row = database.earlier_row(order, row) else continue
    earlier = try database.seconds(order.earlier, earlier_row)
    left = gaps.overlap(open, order.gap.after(earlier), order.gap.step)
    if left.is_empty() and order.is_inherited() and order.via is some(reference) {
      database.tables[later.table].columns[reference][row] = none
    } else {
      open = left
    }
  }

  // If the dates that follow leave no usual time open, this takes the nearest.
  open = open.nearest_to(usual)

  time = database.schema.time(later)
  if open.has(drawn) { return time.cell(drawn) }
  rng.between(time.cell(open.low), time.cell(open.high))
}
