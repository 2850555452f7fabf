// Puts dates in order. Each one was drawn from its column's whole range, and is drawn again if it
// doesn't follow the earlier dates of its row.
import random { Rng }
import ./chance
import ./database { Database }
import ./date_order { Order }
import ./gaps

// The database's ranges have to be narrowed for these orders.
pub fn all(edit database: Database, orders: [Order], seed: u64) {
  for column_orders in orders.chunks_by(order => order.later) {
    later = column_orders[0].later
    purpose = "{database.schema.column(later).name} order"
    var rng = chance.stream(seed, database.schema.tables[later.table].name, purpose)
    for row in 0..database.tables[later.table].count {
      cell = ordered_cell(edit rng, database, column_orders, row)
      database.tables[later.table].columns[later.column][row] = cell
    }
  }
}

fn ordered_cell(edit rng: Rng, database: Database, orders: [Order], row: Size) -> Int? {
  time = database.schema.time(orders[0].later)
  drawn = try database.seconds(orders[0].later, row)
  var open = time.range
  for order in orders {
    // An empty reference leaves nothing to follow, but nothing follows an event that never
    // happened.
    earlier_row = database.earlier_row(order, row) else continue
    earlier = try database.seconds(order.earlier, earlier_row)
    open = gaps.overlap(open, order.gap.after(earlier), time.precision.step)
  }

  if open.has(drawn) {
    time.cell(drawn)
  } else {
    rng.between(time.cell(open.low), time.cell(open.high))
  }
}
