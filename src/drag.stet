// Notices when one row has dragged much of its table along. That can happen where a date follows
// its parent's, since the first few rows have most of the others below them.
import ./database { Database }
import ./date_order { Order }

// In a smaller table, chance alone would put a row that far from its place.
const least_rows = 50

// Whether a row with a fifth of its table below it is late by a quarter of the range, or one with a
// fifth above it is as early. A row that's a tenth of the way down belongs a tenth of the way in.
pub fn has_happened(draft: Database, order: Order) -> Bool {
  count = draft.tables[order.later.table].count
  if not order.is_inherited() or count < least_rows or is_even(draft, order) { return false }

  time = draft.schema.time(order.later)
  size = F64(time.count_in(time.range))
  family = family_sizes(draft, order)
  var depths = List.filled(count, 0)
  for row in 0..count {
    cell = draft.cell(order.later, row) else continue
    parent = draft.earlier_row(order, row)
    if parent is some(above) { depths[row] = depths[above] + 1 }

    // With a gap, a row belongs about where its parent puts it.
    place = if time.gap is not none and parent is some(above) {
      F64((draft.cell(order.later, above) else panic("it's followed")) + order.gap.least) / size
    } else {
      0.0
    }

    lateness = F64(cell) / size - max(place, F64(row) / F64(count))
    if family[row] * 5 >= count and lateness > 0.25 { return true }
    if depths[row] * 5 >= count and lateness < -0.25 and time.gap is none { return true }
  }

  false
}

// A long chain may cross the range several times, so that its rows are out of place and yet no
// fifth of the range has more than a quarter of them.
fn is_even(draft: Database, order: Order) -> Bool {
  time = draft.schema.time(order.later)
  cells = draft.tables[order.later.table].columns[order.later.column].filter_map(cell => cell)
  var by_fifth = [0; 5]
  for cell in cells { by_fifth[cell * 5 / time.count_in(time.range)] += 1 }
  by_fifth.all(crowd => crowd * 4 <= cells.size)
}

// For each row, how many dates depend on its own, which is one of them.
pub fn family_sizes(draft: Database, order: Order) -> List<Int> {
  var sizes = List.filled(draft.tables[order.later.table].count, 1)
  for row in reverse 0..sizes.size {
    if draft.cell(order.later, row) is none { continue }
    if draft.earlier_row(order, row) is some(parent) { sizes[parent] += sizes[row] }
  }

  sizes
}
