// Fills the optional dates that required ones follow. They start empty, a row gets its date when a
// reference needs it, and what's then left of the column's share goes to other rows.
part of room

// How many of these dates a turn may fill. If it goes `past_share`, the share of empty rows gives
// way.
type Filling = no_more | within_share | past_share

// The values that a column was dealt, and how many of its rows are filled so far.
type Allotment { values: List<Int>, filled: Int = 0 }

fn Allotment.take_out(edit draft: Database, place: Place) -> Allotment {
  Allotment { values: draft.take_cells(place).filter_map(cell => cell) }
}

// A reference with a minimum can't move, so the rows that it refers to get their dates.
fn Board.fill_for_minimums(edit self, orders: [Order]) {
  for order in orders {
    if order.is_inherited() or not @allotments.has(order.earlier) { continue }
    reference = order.reference() else continue
    for row in 0..@database.tables[reference.table].count {
      @begin_turn(:past_share)
      if not @make_room_before(order.later, row) { fail Stuck { places: [reference] } }
    }
  }
}

fn Board.fill_rest(edit self, place: Place) {
  count = @database.tables[place.table].count
  for row in deal.sample(edit @rng, count, count) {
    @begin_turn(:within_share)
    if @database.cell(place, row) is none and not @fill(place, row, @windows[place][row]) {
      @undo_to(0)
    }
  }
}

// Gives an empty cell a time in its window, and makes room before it.
fn Board.fill(edit self, place: Place, row: Size, window: Span) -> Bool {
  if @filling is :no_more { return false }
  allotment = @allotments.get(place) else return false
  dealt = allotment.values.get(allotment.filled)
  if dealt is none and @filling is :within_share { return false }

  is_as_dealt = dealt is some(cell)
    and window.has(@database.schema.time(place).seconds(cell))
    and @put(place, row, cell)
  (is_as_dealt or @move_into(place, row, window)) and @make_room_before(place, row)
}
