// Which rows have to have an optional date, because a required date follows it through a reference.
import ./date_order { Order }
import ./schema { Count, Place, Reference, Schema, max_rows }

// The optional dates that a required one follows, or that those follow in turn. Each is listed
// after those that it follows.
pub fn needed(schema: Schema, orders: [Order]) -> List<Place> {
  var found = List<Place>()
  for Order { earlier, later, .. } in reverse orders {
    is_binding = not schema.column(later).is_optional() or found.has(later)
    if is_binding and schema.column(earlier).is_optional() { found.push_unique(earlier) }
  }

  found.sorted_by(place => orders.find_where(order => order.later == place) else -1)
}

// The optional dates that a row needs, for this reference to point to it.
fn dates_behind(schema: Schema, orders: [Order], reference: Place) -> List<Place> {
  var found = List<Place>()
  for order in reverse orders {
    is_binding = if order.via is none {
      found.has(order.later)
    } else {
      order.reference() == reference and not schema.column(order.later).is_optional()
    }

    if is_binding and schema.column(order.earlier).is_optional() {
      found.push_unique(order.earlier)
    }
  }

  found
}

// `filled` says how many rows have each date, and `usable` how many rows of its target each
// reference may then point to. They only list those that a required date is concerned with.
pub data Quotas { filled: Map<Place, Count>, usable: Map<Place, Count> }

// Each date keeps its share of empty rows, unless a reference needs more rows than that leaves.
pub fn quotas(schema: Schema, orders: [Order], counts: [Count]) -> Quotas {
  dates = Map.of(
    orders.filter_map(order => order.reference()),
    reference => (reference, dates_behind(schema, orders, reference)),
  )

  var filled = Map<Place, Count>()
  for _, places in dates {
    for date in places {
      filled[date] = schema.column(date).filled_share(counts[date.table])
    }
  }

  for reference, size in enough(schema, counts, usable_rows(dates, filled)) {
    for date in dates[reference] { filled[date] = max(filled[date], size) }
  }

  Quotas { filled, usable: usable_rows(dates, filled) }
}

// The dates of one table go to the same rows first, so a reference is held to its scarcest.
fn usable_rows(dates: Map<Place, List<Place>>, filled: Map<Place, Count>) -> Map<Place, Count> {
  Map.of_pairs(dates.filter_map((reference, places) => {
    (reference, try places.map(date => filled[date]).min())
  }))
}

// Raises the references' numbers of usable rows until they suffice for `each` and `unique`.
fn enough(schema: Schema, counts: [Count], take usable: Map<Place, Count>) -> Map<Place, Count> {
  var sizes = usable
  for place in sizes.keys() {
    Reference { target, uses } = schema.reference(place)
    if uses.low > 0 {
      sizes[place] = counts[target]
    } else if not schema.column(place).is_optional() and counts[place.table] > 0 {
      sizes[place] = max(sizes[place], counts[place.table].ceil_div(uses.high))
    }
  }

  for place in sizes.keys() {
    demand = schema.tables[place.table].unique_with(place.column) else continue
    if schema.column(place).is_optional() { continue }
    list = demand.columns.map(column => Place { table: place.table, column })
    while combinations(schema, counts, sizes, list) < counts[place.table] {
      scarcest = list
          .filter(
            other => sizes.get(other) is some(size)
              and size < counts[schema.reference(other).target]
          )
          .min_by(other => sizes[other])
        else panic("the counts leave a unique list enough combinations")
      sizes[scarcest] += 1
    }
  }

  sizes
}

// How many different rows these columns can make, up to `max_rows`.
fn combinations(
  schema: Schema,
  counts: [Count],
  usable: Map<Place, Count>,
  list: [Place],
) -> Count {
  var product: Count = 1
  for place in list {
    size = usable.get(place) else match schema.column(place).kind.supply() {
      :endless => max_rows
      :values(count) => min(count, max_rows)
      :rows_of(target) => counts[target]
    }

    product = min(product * size, max_rows)
  }

  product
}
