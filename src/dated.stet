// Which rows have to have an optional date, because a required date follows it through a reference.
import ./date_order { Order }
import ./schema { Place, Schema }

// The optional dates that a required one follows, or that those follow in turn. Each is listed
// after those that it follows.
pub fn needed(schema: Schema, orders: [Order]) -> List<Place> {
  var found = List<Place>()
  for Order { earlier, later, .. } in reverse orders {
    is_binding = not schema.column(later).is_optional() or found.has(later)
    if is_binding and schema.column(earlier).is_optional() { found.push_unique(earlier) }
  }

  found.sorted_by(place => orders.find_where(order => order.later == place) else -1)
}
