// Puts dates in order, a column at a time. A date stays as it was dealt if it follows the earlier
// dates of its row, is drawn again if it doesn't, and is emptied if one of those is empty.
//
// Dates that follow their parent's are instead handed out again from the earliest up. A row loses
// its parent if there's no room after that one's date, or to keep it from dragging others along.
import random { Rng }
import ./chance
import ./database { Database }
import ./date_order { Order }
import ./dated
import ./drag
import ./gaps
import ./room { Windows }
import ./schema { Span }
import ./stock { Stock }

// Every time in a row's window has to leave room for these orders. In a column that has no windows,
// every time in its range does. Under the `brittle` ones, a row with many below it loses a parent
// whose date is late.
pub fn all(
  edit database: Database,
  orders: [Order],
  brittle: [Order],
  windows: Windows,
  seed: u64,
) {
  usual = date_order.usual_times(database.schema, orders)
  needed = dated.needed(database.schema, orders)
  for column_orders in orders.chunks_by(order => order.later) {
    later = column_orders[0].later
    for order in column_orders.filter(order => order.is_inherited()) {
      if needed.has(later) { drop_undated_parents(edit database, order) }
    }

    purpose = "{database.schema.column(later).name} order"
    var rng = chance.stream(seed, database.schema.tables[later.table].name, purpose)
    put_in_order(edit rng, edit database, column_orders, brittle, windows, usual[later])
  }
}

// For one column. If it follows its parent's, each row in turn takes the earliest date left that
// fits. Drawing one anywhere after the parent's would drag all the rows below along.
fn put_in_order(
  edit rng: Rng,
  edit database: Database,
  orders: [Order],
  brittle: [Order],
  windows: Windows,
  usual: Span,
) {
  later = orders[0].later
  time = copy database.schema.time(later)
  drawn = List.filled_by(database.tables[later.table].count, row => database.seconds(later, row))
  is_inherited = orders.any(order => order.is_inherited())
  var stock = Stock.new(if is_inherited { drawn.filter_map(seconds => seconds) } else { [] })
  families = orders
    .filter(order => brittle.has(order))
    .map(order => (order, drag.family_sizes(database, order)))
  for row, own in drawn {
    if own is none { continue }
    for (order, sizes) in families {
      if sizes[row] * 10 >= sizes.size {
        drop_late_parent(edit database, order, row, stock.lowest() else panic("this row has one"))
      }
    }

    window = if windows.get(later) is some(by_row) { by_row[row] } else { time.range }

    // If the dates that follow leave no usual time open, this takes the nearest.
    open = open_times(edit database, orders, row, window).map(span => span.nearest_to(usual))
    offered = if is_inherited { stock.take_lowest(open) } else { own }
    database.tables[later.table].columns[later.column][row] = open.map(span => {
      if offered is some(seconds) and span.has(seconds) { return time.cell(seconds) }
      rng.between(time.cell(span.low), time.cell(span.high))
    })
  }
}

// Empties the reference if the parent's date is a quarter of the range after the row's `due` one.
fn drop_late_parent(edit database: Database, order: Order, row: Size, due: Int) {
  parent = database.earlier_row(order, row) else return
  earlier = database.seconds(order.earlier, parent) else return
  if (earlier - due) * 4 > database.schema.time(order.later).range.size()
      and order.via is some(reference) {
    database.tables[order.later.table].columns[reference][row] = none
  }
}

// A date that a required one may follow can't be emptied, so its row loses the parent instead.
fn drop_undated_parents(edit database: Database, order: Order) {
  reference = order.reference() else panic("an inherited order has a reference")
  for row in 0..database.tables[reference.table].count {
    parent = database.cell(reference, row) else continue
    if database.cell(order.later, row) is not none and database.cell(order.later, parent) is none {
      database.tables[reference.table].columns[reference.column][row] = none
    }
  }
}

// The times that the row's date may have, or none if it has to be empty. If an inherited order
// leaves no room, this empties that reference.
fn open_times(edit database: Database, orders: [Order], row: Size, window: Span) -> Span? {
  var open = window

  // There's always room after the other orders, as long as they come first.
  for order in orders.sorted_by(order => order.is_inherited()) {
    // An empty reference leaves nothing to follow, but nothing follows an event that never
    // happened.
    earlier_row = database.earlier_row(order, row) else continue
    earlier = try database.seconds(order.earlier, earlier_row)
    left = gaps.overlap(open, order.gap.after(earlier), order.gap.step)
    if left.is_empty() and order.is_inherited() and order.via is some(reference) {
      database.tables[order.later.table].columns[reference][row] = none
    } else {
      open = left
    }
  }

  open
}
