// Checks the `after` wishes, and narrows each column's range until all of them can be met.
import graph
import ./date_counts
import ./gaps { Gap, unbounded }
import ./parse_copy
import ./references
import ./refusal { Reason, Refusal }
import ./schema { Earlier, Place, Schema, Span, Time }

// In each row, `later` comes after `earlier`, which is in the same row or the one that the column
// `via` refers to.
pub data Order { earlier: Place, later: Place, via: Size?, gap: Gap }

// Whether a column follows itself in another row, as a reply follows the comment that it answers.
pub fn Order.is_inherited(self) -> Bool { @earlier == @later and @via is not none }

pub fn Order.reference(self) -> Place? { Place { table: @later.table, column: try @via } }

// Whether every earlier date is sure to have a later one that follows it.
pub fn Order.follows_every_row(self, schema: Schema) -> Bool {
  if schema.column(@later).is_optional() { return false }
  place = @reference() else return true
  schema.column(place).kind is :reference(reference) and reference.uses.low > 0
}

// Whether every later date is sure to have an earlier one to follow.
fn Order.binds_every_row(self, schema: Schema) -> Bool {
  place = @reference() else return true
  not schema.column(place).is_optional()
}

// Lists every wish, with those that decide a column ahead of those that depend on it.
pub fn orders(schema: Schema) -> List<Order> {
  var all = List<Order>()
  for place in schema.time_places() {
    for earlier in schema.time(place).after { all.push(resolve(schema, place, earlier)) }
  }

  // One column can empty a reference that another goes through. So their turns mustn't depend on
  // where the tables are in the file.
  columns = schema.time_places_by_name()
  all.sort_by(order => schema.tables[order.later.table].name[..])

  between_columns = all.filter(order => not order.is_inherited())
  edges = between_columns.map(order => (order.later, order.earlier))
  match graph.dependency_order(columns, edges) {
    :sorted(places) => places.flat_map(place => all.filter(order => order.later == place))
    :cycle(places) => {
      circle = List.filled_by(places.size, at => {
        edge = (places[at], places[(at + 1) % places.size])
        between_columns[edges.find(edge) else panic("a cycle is made of edges")]
      })

      // Through a reference, the dates are in different rows, so they may well be possible.
      demands = circle.map(order => Demand.order(order))
      if circle.all(order => order.via is none) { fail conflict(schema, demands) }
      fail Refusal.conflict(
        "dates that follow each other in a circle of references aren't supported",
        describe_all(schema, demands),
      )
    }
  }
}

fn resolve(schema: Schema, later: Place, named: Earlier) -> Order {
  table = schema.tables[later.table]
  column = schema.column(later)
  var earlier_table = later.table, via: Size? = none
  if named.via is some(name) {
    parse_copy.forbid(table, name, column.line, "an `after`")
    via = table.find_column(name)
    some(:reference(reference)) = via.map(position => table.columns[position].kind)
      else fail refusal.mistake(column.line, "{table.name} has no reference called {name}")
    earlier_table = reference.target
  }

  owner = schema.tables[earlier_table]
  parse_copy.forbid(owner, named.column, column.line, "an `after`")
  position = owner.columns.find_where(
    other => other.name == named.column and other.kind is :time(_)
  )
    else fail refusal.mistake(
      column.line,
      "{owner.name} has no date or timestamp called {named.column}",
    )
  earlier = Place { table: earlier_table, column: position }

  if via is none and schema.column(earlier).is_optional() and not column.is_optional() {
    text = "{column.name} has to be optional, since it can't follow an empty {named.column}"
    fail refusal.mistake(column.line, text)
  }

  time = schema.time(later)
  if earlier == later and via is not none and not time.has_range {
    fail refusal.mistake(
      column.line,
      "{column.name} needs a range, for the rows that follow no other",
    )
  }

  step = time.precision.step
  steps = time.gap else Span { low: 1, high: unbounded / step }
  Order { earlier, later, via, gap: Gap { step, least: steps.low, most: steps.high } }
}

// A `minimum` is an order together with the `each` by which it follows every row of the target.
type Demand = range(Place) | order(Order) | minimum(Order)

// An inherited order needs no room, since its reference can be left empty.
fn demands_of(schema: Schema, orders: [Order]) -> List<Demand> {
  between_columns = orders.filter(order => not order.is_inherited())
  with_minimum =
    between_columns.filter(order => order.via is not none and order.follows_every_row(schema))
  schema.time_places().map(place => Demand.range(place))
    + between_columns.map(order => Demand.order(order))
    + with_minimum.map(order => Demand.minimum(order))
}

// Returns the schema with its ranges narrowed, so that whichever earlier times and references are
// drawn, there's room for the later times. If that's none, the wishes may still be possible.
pub fn leave_room(schema: Schema, orders: [Order]) -> Schema? {
  with_ranges(schema, try windows(schema, demands_of(schema, orders), :as_if_always))
}

// Returns the schema without the times that no row could have. It refuses a wish that no row could
// meet.
pub fn narrow(schema: Schema, orders: [Order]) -> Schema {
  demands = demands_of(schema, orders)
  found = windows(schema, demands, :where_certain) else {
    needed = refusal.needed(demands, rest => windows(schema, rest, :where_certain) is none)
    fail conflict(schema, needed)
  }

  with_ranges(schema, found)
}

// Where each column's times are expected. One with no range may hold any time where its reference
// is empty, but should still look like the rows that follow something.
pub fn usual_times(schema: Schema, orders: [Order]) -> Map<Place, Span> {
  var usual = Map.of(schema.time_places(), place => (place, schema.time(place).range))
  for Order { earlier, later, gap, .. } in orders {
    if not schema.time(later).has_range { usual[later] = gap.after_any(usual[earlier]) }
  }

  usual
}

// Whether the schema from `leave_room` has lost a tenth or more of a range in that from `narrow`.
pub fn is_squeezed(roomy: Schema, narrowed: Schema, orders: [Order]) -> Bool {
  usual_times(narrowed, orders).any((place, usual) => {
    time = narrowed.time(place)
    whole = time.count_in(gaps.overlap(time.range, usual, time.precision.step))
    (whole - time.count_in(roomy.time(place).range)) * 10 >= whole
  })
}

// The schema to count and deal by, given that from `narrow`. Any cell that's dealt by it is in its
// column's real range.
pub fn counted(narrowed: Schema, orders: [Order]) -> Schema {
  counted_by(narrowed, demands_of(narrowed, orders))
}

fn counted_by(narrowed: Schema, demands: [Demand]) -> Schema {
  var schema = copy narrowed
  for demand in demands {
    match demand {
      :range(_) => {}
      :order(order) => date_counts.limit_by_gap(edit schema, narrowed, order)
      :minimum(Order { earlier, .. }) => {
        schema.tables[earlier.table].columns[earlier.column].empty_percent = none
      }
    }
  }

  schema
}

// For a conflict that's found in the schema from `counted`. Returns only the demands on dates that
// it needs, and the schema as those alone narrow it.
pub fn blame(
  schema: Schema,
  orders: [Order],
  has_conflict: pure fn(Schema) -> Bool,
) -> (List<Reason>, Schema) {
  if has_conflict(schema) { return ([], schema) }
  needed = refusal.needed(
    demands_of(schema, orders),
    rest => has_conflict(counted_by(narrowed_by(schema, rest), rest)),
  )
  narrowed = narrowed_by(schema, needed)
  caps = needed.filter_map(demand => {
    if demand is :order(order) { date_counts.explain_cap(narrowed, order) } else { none }
  })

  (describe_all(schema, needed) + caps, counted_by(narrowed, needed))
}

fn narrowed_by(schema: Schema, demands: [Demand]) -> Schema {
  found = windows(schema, demands, :where_certain) else panic("`narrow` accepted these and more")
  with_ranges(schema, found)
}

fn with_ranges(schema: Schema, ranges: Map<Place, Span>) -> Schema {
  var narrowed = copy schema
  for place, window in ranges {
    time = schema.time(place)
    range = gaps.overlap(time.range, window, time.precision.step)
    narrowed.tables[place.table].columns[place.column].kind = :time(Time { ..time, range })
  }

  narrowed
}

// Whether an order narrows a column even if it only applies to some of that column's rows.
type Narrowing = as_if_always | where_certain

// The times that are open to each column, or none if some demand leaves no time.
fn windows(schema: Schema, demands: [Demand], narrowing: Narrowing) -> Map<Place, Span>? {
  var open =
    Map.of(schema.time_places(), place => (place, Span { low: -unbounded, high: unbounded }))

  // Going both ways carries a change to either end of a chain of dates in one pass.
  there_and_back = demands + demands.reversed()
  loop {
    before = copy open
    for demand in there_and_back {
      for Allowed { place, span, is_certain } in allowed(schema, demand, open) {
        left = gaps.overlap(open[place], span, schema.time(place).precision.step)
        if left.is_empty() { return none }
        if is_certain or narrowing is :as_if_always { open[place] = left }
      }
    }

    if open == before { return open }
  }
}

// `is_certain` says that this applies to every time in the column.
data Allowed { place: Place, span: Span, is_certain: Bool }

// What a demand allows each of its columns, given what's open to the other.
fn allowed(schema: Schema, demand: Demand, open: Map<Place, Span>) -> List<Allowed> {
  match demand {
    :range(place) => [Allowed { place, span: schema.time(place).range, is_certain: true }]
    :order(order) => {
      Order { earlier, later, gap, .. } = order
      after = gap.after_any(open[earlier])
      [
        Allowed { place: later, span: after, is_certain: order.binds_every_row(schema) },
        Allowed {
          place: earlier,
          span: gap.before(open[later]),
          is_certain: order.via is none and order.follows_every_row(schema),
        },
      ]
    }
    :minimum(Order { earlier, later, gap, .. }) => {
      [Allowed { place: earlier, span: gap.before(open[later]), is_certain: true }]
    }
  }
}

// An order, and the ranges of its two columns.
pub fn reasons(schema: Schema, order: Order) -> List<Reason> {
  describe_all(schema, [Demand.range(order.earlier), :range(order.later), :order(order)])
}

fn conflict(schema: Schema, demands: [Demand]) -> Refusal {
  :conflict("these dates can't all hold", describe_all(schema, demands))
}

fn describe_all(schema: Schema, demands: [Demand]) -> List<Reason> {
  var found = Set<Reason>()
  for demand in demands {
    found.add(describe(schema, demand))
    if demand is :minimum(order) and order.reference() is some(place) {
      found.add(references.minimum(schema, place))
    }
  }

  found.keys()
}

fn describe(schema: Schema, demand: Demand) -> Reason {
  (place, text) = match demand {
    :range(place) => (place, "is {schema.time(place).range_text()}")
    :order(Order { earlier, later, .. }) | :minimum(Order { earlier, later, .. }) => {
      by_text = schema.time(later).gap_text() else ""
      (later, "comes after {schema.path(earlier)}{by_text}")
    }
  }

  Reason { line: schema.column(place).line, text: "{schema.path(place)} {text}" }
}
