// Fills the optional dates that required ones follow. They start empty, a row gets its date when a
// reference needs it, and what's then left of the column's share goes to other rows.
part of room

// The values that a column was dealt, and how many of its rows are filled so far.
type Share { values: List<Int>, filled: Int = 0 }

fn Share.take_out(edit draft: Database, place: Place) -> Share {
  Share { values: draft.take_cells(place).filter_map(cell => cell) }
}

// A reference with a minimum can't move, so the rows that it refers to get their dates.
fn Board.fill_for_minimums(edit self, orders: [Order]) {
  @may_overfill = true
  for order in orders {
    if not @shares.has(order.earlier) { continue }
    reference = order.reference() else continue
    for row in 0..@database.tables[reference.table].count {
      @undo.clear()
      if not @make_room_before(order.later, row) { fail Stuck { places: [reference] } }
    }
  }

  @may_overfill = false
}

fn Board.fill_rest(edit self, place: Place) {
  count = @database.tables[place.table].count
  for row in deal.sample(edit @rng, count, count) {
    @undo.clear()
    if @database.cell(place, row) is none and not @fill(place, row, @windows[place][row]) {
      @undo_to(0)
    }
  }
}

// Gives an empty cell a time in its window, and makes room before it.
fn Board.fill(edit self, place: Place, row: Size, window: Span) -> Bool {
  share = @shares.get(place) else return false
  dealt = share.values.get(share.filled)
  if dealt is none and not @may_overfill { return false }

  is_as_dealt = dealt is some(cell)
    and window.has(@database.schema.time(place).seconds(cell))
    and @put(place, row, cell)
  (is_as_dealt or @move_into(place, row, window)) and @make_room_before(place, row)
}
