// Which rows have to have an optional date, because a required date follows it through a reference.
import ./counts { Leaning }
import ./date_order { Order }
import ./references
import ./schema { Count, Place, Reference, Schema, max_rows }

// The optional dates that a required one follows, or that those follow in turn. Each is listed
// after those that it follows.
pub fn needed(schema: Schema, orders: [Order]) -> List<Place> {
  var found = List<Place>()
  for Order { earlier, later, .. } in reverse orders {
    is_binding = not schema.column(later).is_optional() or found.has(later)
    if is_binding and schema.column(earlier).is_optional() { found.push_unique(earlier) }
  }

  found.sorted_by(place => orders.find_where(order => order.later == place) else -1)
}

// The optional dates that a row needs, for this reference to point to it.
fn dates_behind(schema: Schema, orders: [Order], reference: Place) -> List<Place> {
  var found = List<Place>()
  for order in reverse orders {
    is_binding = if order.via is none {
      found.has(order.later)
    } else {
      order.reference() == reference and not schema.column(order.later).is_optional()
    }

    if is_binding and schema.column(order.earlier).is_optional() {
      found.push_unique(order.earlier)
    }
  }

  found
}

// `filled` says how many rows have each date, and `usable` how many rows of its target each
// reference may then point to. They only list those that a required date is concerned with.
pub data Quotas { filled: Map<Place, Count>, usable: Map<Place, Count> }

// Each date keeps its share of empty rows, unless a reference needs more rows than that leaves.
pub fn quotas(schema: Schema, orders: [Order], row_counts: [Count]) -> Quotas {
  dates = dates_by_reference(schema, orders)
  var filled = filled_as_asked(schema, dates, row_counts)
  for reference, size in enough(schema, row_counts, usable_rows(dates, filled)) {
    for date in dates[reference] { filled[date] = max(filled[date], size) }
  }

  Quotas { filled, usable: usable_rows(dates, filled) }
}

// Chooses the counts. If a share would give way to those that the seed picks, a table gets fewer
// rows where its range allows, and after that its target gets more.
pub fn choose_counts(
  schema: Schema,
  orders: [Order],
  seed: u64,
  leanings: Map<Size, Leaning> = Map(),
) -> List<Count> {
  plan = references.plan(schema)
  dates = dates_by_reference(schema, orders)
  var wishes = copy leanings, chosen = counts.choose(schema, plan, seed, wishes)
  for reference, _ in dates {
    (table, target) = (reference.table, schema.reference(reference).target)
    if schema.reference(reference).uses.low > 0 { continue }
    if is_short(schema, dates, reference, chosen) and not wishes.has(table) {
      too_many = chosen[table].partition_point(count => {
        not is_short(schema, dates, reference, with_count(chosen, table, count))
      })

      wishes[table] = :near(too_many - 1)
      chosen = counts.choose(schema, plan, seed, wishes)
    }

    if is_short(schema, dates, reference, chosen) and not wishes.has(target) {
      room = max_rows - chosen[target]
      more = room.partition_point(extra => {
        is_short(schema, dates, reference, with_count(chosen, target, chosen[target] + extra))
      })

      if more < room { wishes[target] = :near(chosen[target] + more) }
      chosen = counts.choose(schema, plan, seed, wishes)
    }
  }

  chosen
}

fn with_count(row_counts: [Count], table: Size, count: Count) -> List<Count> {
  var changed = copy row_counts
  changed[table] = count
  changed
}

// Whether the shares leave this reference too few rows.
fn is_short(schema: Schema, dates: Dates, reference: Place, row_counts: [Count]) -> Bool {
  var usable = usable_rows(dates, filled_as_asked(schema, dates, row_counts))

  // These counts are only being tried, and needn't fit the other tables.
  usable.retain((place, _) => place.table == reference.table)
  enough(schema, row_counts, usable)[reference] > usable[reference]
}

// For each reference whose rows need optional dates, those dates.
type Dates = Map<Place, List<Place>>

fn dates_by_reference(schema: Schema, orders: [Order]) -> Dates {
  var found = Dates()
  for order in orders {
    reference = order.reference() else continue
    if schema.column(order.earlier).is_optional() and not schema.column(order.later).is_optional() {
      found[reference] = dates_behind(schema, orders, reference)
    }
  }

  found
}

// How many rows have each date, if its share of empty rows is kept.
fn filled_as_asked(schema: Schema, dates: Dates, row_counts: [Count]) -> Map<Place, Count> {
  Map.of(
    dates.values().flat_map(places => places),
    date => (date, schema.column(date).filled_share(row_counts[date.table])),
  )
}

// The dates of one table go to the same rows first, so a reference is held to its scarcest.
fn usable_rows(dates: Dates, filled: Map<Place, Count>) -> Map<Place, Count> {
  Map.of_pairs(dates.map((reference, places) => {
    (reference, places.map(date => filled[date]).min() else panic("it needs a date"))
  }))
}

// Raises the references' numbers of usable rows until they suffice for `each` and `unique`.
fn enough(
  schema: Schema,
  row_counts: [Count],
  take usable: Map<Place, Count>,
) -> Map<Place, Count> {
  var sizes = usable
  for place in sizes.keys() {
    Reference { target, uses } = schema.reference(place)
    if uses.low > 0 {
      sizes[place] = row_counts[target]
    } else if not schema.column(place).is_optional() and row_counts[place.table] > 0 {
      sizes[place] = max(sizes[place], row_counts[place.table].ceil_div(uses.high))
    }
  }

  for place in sizes.keys() {
    demand = schema.tables[place.table].unique_with(place.column) else continue
    if schema.column(place).is_optional() { continue }
    list = demand.columns.map(column => Place { table: place.table, column })
    while combinations(schema, row_counts, sizes, list) < row_counts[place.table] {
      can_grow = list.filter(other => {
        sizes.get(other) is some(size) and size < row_counts[schema.reference(other).target]
      })

      scarcest = can_grow.min_by(other => sizes[other]) else panic("the counts fit this list")
      sizes[scarcest] += 1
    }
  }

  sizes
}

// How many different rows these columns can make, up to `max_rows`.
fn combinations(
  schema: Schema,
  row_counts: [Count],
  usable: Map<Place, Count>,
  list: [Place],
) -> Count {
  var product: Count = 1
  for place in list {
    size = usable.get(place) else match schema.column(place).kind.supply() {
      :endless => max_rows
      :values(count) => min(count, max_rows)
      :rows_of(target) => row_counts[target]
    }

    product = min(product * size, max_rows)
  }

  product
}
