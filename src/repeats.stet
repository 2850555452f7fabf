// Keeps rows that only use the same targets again out of the search. The more of them there are,
// the harder it is to move a target. So the search can run on fewer, and the rest repeat those.
import ./agreement
import ./counts { Leaning }
import ./database { Database, Rows }
import ./date_order { Order }
import ./references
import ./schema { Count, Place, Reference, Schema, Span, max_rows }

// Divides the counts of the tables whose rows can be repeated, as far as the other demands allow.
// Each keeps `least_uses` rows for each of its targets, and twice any minimum.
pub fn fewer(
  schema: Schema,
  orders: [Order],
  row_counts: [Count],
  divisor: Int,
  least_uses: Count,
) -> List<Count> {
  places = searched(schema, orders)
  var thinned = copy schema, wishes = Map<Size, Leaning>()
  for table, count in row_counts {
    thinned.tables[table].rows = Span { low: count, high: count }
    if count == 0 or not can_repeat(schema, places, table) { continue }
    floors = places.filter(place => place.table == table).filter_map(place => {
      :reference(Reference { target, uses }) = schema.column(place).kind else return none
      if target == table { none } else { max(least_uses, 2 * uses.low) * row_counts[target] }
    })

    // A table that uses no targets only shrinks if it has to along with another.
    wanted = max(count / divisor, floors.max() else count)
    thinned.tables[table].rows = Span { low: 1, high: count }
    wishes[table] = :near(min(wanted, count))
  }

  counts.choose(thinned, references.plan(thinned), 0, wishes)
}

// The columns that a condition or an order concerns, and those that have to be unique with them.
fn searched(schema: Schema, orders: [Order]) -> List<Place> {
  var found = Set.of(agreement.concerned(schema))
  for order in orders {
    found.extend([order.earlier, order.later, order.reference() else order.later])
  }

  for place in found.keys() {
    found.extend(schema.combination_list(place).map(column => Place { table: place.table, column }))
  }

  found.keys()
}

// Whether a new row could have the same cells as an old one in these places, and be left unused.
fn can_repeat(schema: Schema, places: [Place], table: Size) -> Bool {
  places.all(place => {
    needs_every_row = schema.column(place).kind is :reference(reference)
      and reference.target == table
      and reference.uses.low > 0
    not needs_every_row and (place.table != table or is_unlimited(schema, place))
  })
}

fn is_unlimited(schema: Schema, place: Place) -> Bool {
  column = schema.column(place)
  has_maximum = column.kind is :reference(reference) and reference.uses.high < max_rows
  is_unique = schema.unique_list(place).size == 1
  needs_own_key =
    column.conditions.any(it => it.is_equal and it.right.is_key and it.right.via is none)
  not (has_maximum or is_unique or needs_own_key) and schema.combination_list(place).is_empty()
}

// Gives the rows that were just `dealt` the cells that the search `found` for fewer. A row is next
// to its repeats, so rows stay together, and a parent stays ahead of its children.
pub fn fill(take dealt: List<Rows>, found: Database, orders: [Order]) -> Database {
  var tables = dealt
  for place in searched(found.schema, orders) {
    (few, many) = (found.tables[place.table].count, tables[place.table].count)
    var cells = List.filled_by(many, row => found.cell(place, row * few / many))
    if found.schema.column(place).kind is :reference(Reference { target, .. }) {
      for edit cell in cells {
        cell = cell.map(row => (row * tables[target].count).ceil_div(found.tables[target].count))
      }
    }

    tables[place.table].columns[place.column] = cells
  }

  Database { schema: found.schema, tables, plan: found.plan }
}
