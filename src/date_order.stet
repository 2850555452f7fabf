// Checks the `after` wishes, and narrows each column's range until all of them can be met.
import graph
import ./gaps { Gap, unbounded }
import ./refusal { Reason, Refusal }
import ./schema { Earlier, Place, Schema, Span, Time }

// In each row, `later` comes after `earlier`, which is in the same row or the one that the column
// `via` refers to.
pub data Order { earlier: Place, later: Place, via: Size?, gap: Gap }

// Whether a column follows itself in another row, as a reply follows the comment that it answers.
pub fn Order.is_inherited(self) -> Bool { @earlier == @later and @via is not none }

// Lists every wish, with those that decide a column ahead of those that depend on it.
pub fn orders(schema: Schema) -> List<Order> {
  var all = List<Order>()
  for place in schema.time_places() {
    for earlier in schema.time(place).after { all.push(resolve(schema, place, earlier)) }
  }

  between_columns = all.filter(order => not order.is_inherited())
  edges = between_columns.map(order => (order.later, order.earlier))
  match graph.dependency_order(schema.time_places(), edges) {
    :sorted(places) => places.flat_map(place => all.filter(order => order.later == place))
    :cycle(places) => {
      circle = List.filled_by(places.size, at => {
        edge = (places[at], places[(at + 1) % places.size])
        between_columns[edges.find(edge) else panic("a cycle is made of edges")]
      })

      // Through a reference, the dates are in different rows, so they may well be possible.
      demands = circle.map(order => Demand.order(order))
      if circle.all(order => order.via is none) { fail conflict(schema, demands) }
      fail Refusal.conflict(
        "dates that follow each other in a circle of references aren't supported",
        demands.map(demand => describe(schema, demand)),
      )
    }
  }
}

fn resolve(schema: Schema, later: Place, named: Earlier) -> Order {
  table = schema.tables[later.table]
  column = schema.column(later)
  var earlier_table = later.table, via: Size? = none
  if named.via is some(name) {
    via = table.find_column(name)
    some(:reference(reference)) = via.map(position => table.columns[position].kind)
      else fail refusal.mistake(column.line, "{table.name} has no reference called {name}")
    earlier_table = reference.target
  }

  owner = schema.tables[earlier_table]
  position = owner.columns.find_where(
    other => other.name == named.column and other.kind is :time(_)
  )
    else fail refusal.mistake(
      column.line,
      "{owner.name} has no date or timestamp called {named.column}",
    )
  earlier = Place { table: earlier_table, column: position }

  if schema.column(earlier).is_optional() and not column.is_optional() {
    text = "{column.name} has to be optional, since it can't follow an empty {named.column}"
    fail refusal.mistake(column.line, text)
  }

  if table.unique_with(later.column) is not none {
    fail refusal.mistake(column.line, "{column.name} can't both be unique and come after a date")
  }

  time = schema.time(later)
  if earlier == later and via is not none and not time.has_range {
    fail refusal.mistake(
      column.line,
      "{column.name} needs a range, for the rows that follow no other",
    )
  }

  step = time.precision.step
  steps = time.gap else Span { low: 1, high: unbounded / step }
  Order { earlier, later, via, gap: Gap { step, least: steps.low, most: steps.high } }
}

type Demand = range(Place) | order(Order)

// Returns the schema with its ranges narrowed, so that whichever earlier times are drawn, there's
// room for the later ones. An inherited order needs no room, since its reference can be left empty.
pub fn narrow(schema: Schema, orders: [Order]) -> Schema {
  demands = schema.time_places().map(place => Demand.range(place))
    + orders.filter(order => not order.is_inherited()).map(order => Demand.order(order))
  found = windows(schema, demands)
    else fail conflict(schema, refusal.needed(demands, rest => windows(schema, rest) is none))

  var narrowed = copy schema
  for place, window in found {
    time = Time { ..schema.time(place), range: window }
    narrowed.tables[place.table].columns[place.column].kind = :time(time)
  }

  narrowed
}

// The times that are open to each column, or none if some column has no time left.
fn windows(schema: Schema, demands: [Demand]) -> Map<Place, Span>? {
  var open =
    Map.of(schema.time_places(), place => (place, Span { low: -unbounded, high: unbounded }))
  loop {
    before = copy open
    for demand in demands {
      for (place, span) in allowed(schema, demand, open) {
        open[place] = gaps.overlap(open[place], span, schema.time(place).precision.step)
        if open[place].is_empty() { return none }
      }
    }

    if open == before { return open }
  }
}

// What a demand allows each of its columns, given what's open to the other.
fn allowed(schema: Schema, demand: Demand, open: Map<Place, Span>) -> List<(Place, Span)> {
  match demand {
    :range(place) => [(place, schema.time(place).range)]
    :order(Order { earlier, later, gap, .. }) => [
      (
        later,
        Span { low: gap.after(open[earlier].low).low, high: gap.after(open[earlier].high).high },
      ),
      (earlier, gap.before(open[later])),
    ]
  }
}

fn conflict(schema: Schema, demands: [Demand]) -> Refusal {
  :conflict("these dates can't all hold", demands.map(demand => describe(schema, demand)))
}

fn describe(schema: Schema, demand: Demand) -> Reason {
  (place, text) = match demand {
    :range(place) => (place, "is {schema.time(place).range_text()}")
    :order(Order { earlier, later, .. }) => {
      by_text = schema.time(later).gap_text() else ""
      (later, "comes after {schema.path(earlier)}{by_text}")
    }
  }

  Reason { line: schema.column(place).line, text: "{schema.path(place)} {text}" }
}
