// Notices when one late row has dragged much of its table along. That can happen where a date
// follows its parent's, since the first few rows have most of the others below them.
import ./database { Database }
import ./date_order { Order }

// In a smaller table, chance alone would put a row that far from its place.
const least_rows = 50

// Whether a row with a fifth of its table below it is late by a quarter of the range. Dates rise
// with the rows, so a row that's a tenth of the way down belongs a tenth of the way in.
pub fn has_happened(draft: Database, order: Order) -> Bool {
  count = draft.tables[order.later.table].count
  if not order.is_inherited() or count < least_rows { return false }

  time = draft.schema.time(order.later)
  var family = List.filled(count, 1)
  for row in reverse 0..count {
    cell = draft.cell(order.later, row) else continue
    parent = draft.earlier_row(order, row)
    if parent is some(above) { family[above] += family[row] }

    // With a gap, a row belongs wherever its parent puts it.
    if family[row] * 5 < count or (time.gap is not none and parent is not none) { continue }
    if F64(cell) / F64(time.count_in(time.range)) - F64(row) / F64(count) > 0.25 { return true }
  }

  false
}
