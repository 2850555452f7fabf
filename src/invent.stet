// Invents the rows, a column at a time.
import ./agreement { Unmet }
import ./audit
import ./chance
import ./conditions
import ./counts { Leaning }
import ./database { Database, Rows }
import ./date_order { Order }
import ./dated
import ./dealer
import ./drag
import ./references
import ./refusal { Reason, Refusal }
import ./related
import ./reorder
import ./repeats
import ./room { Stage, Stuck }
import ./schema { Count, Place, Schema }
import ./shares

pub fn database(described: Schema, seed: u64) -> Database {
  // No rows are returned without passing the audit.
  claim if succeeds { audit.flaw(result, date_order.orders(described)) is none }

  // The audit goes by the description as it was read, and not by ranges that were narrowed.
  claim if succeeds { result.schema == described }
  claim if succeeds { result.is_loadable() }

  orders = date_order.orders(described)
  plan = references.plan(described)
  var tables = List.filled(described.tables.size, Rows { count: 0, columns: [] })
  for group in related.groups(described) {
    for at, rows in take group_rows(related.only(described, group), seed) {
      tables[group[at]] = rows
    }
  }

  made = Database { schema: described, tables, plan }
  if audit.flaw(made, orders) is some(flaw) { panic("the invented rows are wrong: {flaw}") }
  made
}

const fresh_starts = 32

// If this many of those are dragged too, more wouldn't help.
const dragged_starts = 8

fn group_rows(described: Schema, seed: u64) -> List<Rows> {
  orders = date_order.orders(described)
  first = ordered_rows(described, orders, seed)
  widened(undragged(first, described, orders, seed), described).tables
}

// If a row has dragged its tree along, this starts again, and takes rows that are better. Failing
// that, it lets a few rows lose their parents.
fn undragged(take first: Database, described: Schema, orders: [Order], seed: u64) -> Database {
  if not orders.any(order => drag.has_happened(first, order)) { return first }
  var seeds = chance.stream(seed, "", "fresh starts"), dragged = 0
  for _ in 0..fresh_starts {
    other = ordered_rows(described, orders, seeds.next()) catch Refusal(_) { break }
    if orders.any(order => drag.has_happened(other, order)) {
      dragged += 1
      if dragged == dragged_starts { break }
    } else if keeps_shares(other, first) {
      return other
    }
  }

  brittle = orders.map(order => Order { ..order, is_brittle: drag.has_happened(first, order) })
  ordered_rows(described, brittle, seed) catch Refusal(_) { first }
}

// The result has its own schema, whose ranges are narrowed.
fn ordered_rows(described: Schema, orders: [Order], seed: u64) -> Database {
  schema = date_order.narrow(described, orders)
  if dated.needed(described, orders).is_empty()
      and room.unique_later_dates(described, orders).is_empty()
      and date_order.leave_room(described, orders) is some(roomy)
      and counts.are_possible(roomy) {
    {
      row_counts = choose_counts(roomy, orders, seed)
      var draft = dealer.draft(shares.without_hopeless(roomy), orders, row_counts, [], seed)
      reorder.all(edit draft, orders, Map(), seed)
      if orders.any(order => order.is_inherited()) { agreement.mend(edit draft, orders, seed) }
      if not date_order.is_squeezed(roomy, schema, orders) { return draft }
      return unsqueezed(draft, schema, orders, seed)
    } catch Unmet(_) {}  // The search below tries other rows and counts.
  }

  if not counts.are_possible(date_order.counted(schema, orders)) {
    fail count_conflict(described, orders, seed)
  }

  search(described, schema, orders, seed)
}

// Narrow ranges can cost a unique date its values, or a row its parent, so new rows are best. But
// they can run out of room where the squeezed ones didn't, and spreading those always works.
fn unsqueezed(take squeezed: Database, schema: Schema, orders: [Order], seed: u64) -> Database {
  {
    fresh = Attempt { schema, orders, seed }.rows()
    if keeps_shares(fresh, squeezed) or orders.any(order => order.is_brittle) { return fresh }
  } catch Stuck(_) | Unmet(_) {}

  var draft = widened(squeezed, schema)
  room.spread(edit draft, orders, seed)
  agreement.mend(edit draft, orders, seed)
  draft
}

fn keeps_shares(draft: Database, before: Database) -> Bool {
  draft.schema.places().all(place => missed_share(draft, place) <= missed_share(before, place))
}

// By how many rows a column misses its share of empty ones.
fn missed_share(draft: Database, place: Place) -> Int {
  rows = draft.tables[place.table]
  filled = rows.columns[place.column].count(cell => cell is not none)
  (filled - draft.schema.column(place).filled_share(rows.count)).abs()
}

const attempts = 48

// From this attempt on, shares give way altogether, and rows are repeated more freely.
const last_resorts = 24

// For a group whose rows can't all leave room for later dates, or didn't meet their conditions at
// the first try. Which row should take which is a packing problem, so this search can give up.
fn search(described: Schema, schema: Schema, orders: [Order], seed: u64) -> Database {
  var stuck = List<Place>(), unmet = List<Place>(), seeds = chance.stream(seed, "", "attempts")
  var loosened = copy schema
  for number in 0..attempts {
    is_leaning = number >= last_resorts / 3 and number % 2 == 0
    wishes = if is_leaning { leanings(schema, orders, latest_first(unmet, stuck)) } else { Map() }
    stage = stage_of(number)
    is_last_resort = number >= last_resorts
    if is_last_resort {
      shares.loosen_all(edit loosened, orders, seeds.next())
    } else if stage is not :early and not unmet.is_empty() {
      shares.loosen_dates(edit loosened, orders)
    }

    urgent = copy stuck
    attempt = Attempt { schema: loosened, orders, seed: seeds.next(), wishes, urgent, stage }
    {
      return attempt.rows()
    } catch failure {
      match failure {
        Stuck(failed) => stuck = latest_first(failed.places, stuck)
        Unmet(failed) => unmet = latest_first(failed.places, unmet)
        Refusal(refused) => fail refused
      }
    }

    // Until the last resorts, a table keeps enough rows of its own to spread over their targets.
    if number % 2 == 1 and (is_last_resort or not unmet.is_empty()) {
      least_uses = if is_last_resort { 0 } else { 2 }
      if attempt.with_repeats(4 << (number % last_resorts), least_uses) is some(made) {
        return made
      }
    }
  }

  fail gave_up(described, orders, stuck, unmet)
}

fn stage_of(number: Int) -> Stage {
  if number < last_resorts / 2 { :early } else if number % 4 == 1 { :giving } else { :late }
}

fn latest_first(latest: [Place], earlier: [Place]) -> List<Place> {
  latest + earlier.filter(other => not latest.has(other))
}

// One try at a group's rows. The `urgent` references and dates found no room before.
type Attempt {
  schema: read Schema,
  orders: [Order],
  seed: u64,
  wishes: Map<Size, Leaning> = Map(),
  urgent: [Place] = [],
  stage: Stage = :early,
}

fn Attempt.rows(self) -> Database {
  counted = date_order.counted(@schema, @orders)
  @rows_for(counted, choose_counts(counted, @orders, @seed, @wishes))
}

// Searches for fewer rows, and repeats them. It's none if that fails, or there can't be fewer.
fn Attempt.with_repeats(self, divisor: Int, least_uses: Count) -> Database? {
  counted = date_order.counted(@schema, @orders)
  row_counts = choose_counts(counted, @orders, @seed, @wishes)
  fewer = repeats.fewer(counted, @orders, row_counts, divisor, least_uses)
  if fewer == row_counts { return none }
  found = @rows_for(counted, fewer) catch Stuck(_) | Unmet(_) { return none }
  quotas = dated.quotas(counted, @orders, row_counts)
  repeats.fill(dealer.tables(counted, row_counts, quotas, [], @seed), found, @orders)
}

fn Attempt.rows_for(self, counted: Schema, row_counts: [Count]) -> Database {
  var draft = dealer.draft(counted, @orders, row_counts, @urgent, @seed)
  draft.schema = @schema
  room.make(edit draft, @orders, @urgent, @stage, @seed)
  agreement.mend(edit draft, @orders, @seed)
  draft
}

fn choose_counts(
  schema: Schema,
  orders: [Order],
  seed: u64,
  wishes: Map<Size, Leaning> = Map(),
) -> List<Count> {
  dated.choose_counts(schema, orders, references.plan(schema), seed, wishes)
}

// Date order can leave a unique date too few values. It's then part of the conflict.
fn count_conflict(described: Schema, orders: [Order], seed: u64) -> Refusal {
  (dates, schema) =
    date_order.blame(described, orders, narrowed => not counts.are_possible(narrowed))
  _ = counts.choose(schema, references.plan(schema), seed, Map()) catch refused {
    :conflict(summary, demands) = refused else return refused
    return :conflict(summary, Set.of(demands + dates).keys())
  }

  panic("these counts aren't possible")
}

// A reference or a date has the most room if it has few rows, and its target has many.
fn leanings(schema: Schema, orders: [Order], stuck: [Place]) -> Map<Size, Leaning> {
  var found = Map<Size, Leaning>()
  for place in reverse stuck {
    found[place.table] = :least
    if schema.column(place).kind is :reference(reference) { found[reference.target] = :greatest }
    for order in orders {
      if order.later == place and order.earlier.table != place.table {
        found[order.earlier.table] = :greatest
      }
    }
  }

  found
}

fn gave_up(schema: Schema, orders: [Order], stuck: [Place], unmet: [Place]) -> Refusal {
  var reasons = Set<Reason>()
  for order in orders {
    if not (stuck + unmet).any(place => place == order.later or place == order.reference()) {
      continue
    }

    reasons.extend(date_order.reasons(schema, order))
    reasons.extend(counts.crowding(schema, order))
  }

  for place in unmet {
    // Any condition in a unique list can leave the list's other references without room.
    table = schema.tables[place.table]
    for column in table.unique_with(place.column)?.columns else [place.column] {
      if table.columns[column].conditions.is_empty() { continue }
      reasons.add(conditions.reason(schema, Place { table: place.table, column }))
    }

    reasons.extend(counts.crowding_of(schema, place))
  }

  :conflict("no rows were found that meet all of these, though there may be some", reasons.keys())
}

// The same rows, with each time counted from the start of its range in the `wider` schema.
fn widened(take draft: Database, wider: Schema) -> Database {
  var tables = take draft.tables
  for place in wider.time_places() {
    shift = wider.time(place).cell(draft.schema.time(place).range.low)
    for edit cell in tables[place.table].columns[place.column] {
      cell = cell.map(value => value + shift)
    }
  }

  Database { schema: wider, tables, plan: draft.plan }
}
