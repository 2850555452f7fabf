// Invents the rows for each group of related tables. It tries the ordinary way and then the search,
// and starts afresh if the dates come out dragged or squeezed.
import ./agreement { Unmet }
import ./audit
import ./chance
import ./counts
import ./database { Database, Rows }
import ./date_order { Order }
import ./dated
import ./dealer
import ./drag
import ./loosening
import ./references
import ./refusal { Refusal }
import ./related
import ./reorder
import ./room { Stuck }
import ./schema { Place, Schema }
import ./search { Attempt }

pub fn database(described: Schema, seed: u64) -> Database {
  // No rows are returned without passing the audit.
  claim if succeeds { audit.flaw(result, date_order.orders(described)) is none }

  // The audit goes by the description as it was read, and not by ranges that were narrowed.
  claim if succeeds { result.schema == described }
  claim if succeeds { result.is_loadable() }

  orders = date_order.orders(described)
  plan = references.plan(described)
  var tables = List.filled(described.tables.size, Rows { count: 0, columns: [] })
  for group in related.groups(described) {
    for at, rows in take group_rows(related.only(described, group), seed) {
      tables[group[at]] = rows
    }
  }

  made = Database { schema: described, tables, plan }
  if audit.flaw(made, orders) is some(flaw) { panic("the invented rows are wrong: {flaw}") }
  made
}

const fresh_starts = 32

// If this many of those are dragged too, more wouldn't help.
const dragged_starts = 8

fn group_rows(described: Schema, seed: u64) -> List<Rows> {
  orders = date_order.orders(described)
  start = Start { described, orders, seed }
  start.undragged(start.rows()).widened(described).tables
}

// One start at a group's rows. Under the `brittle` orders, a few rows had better lose their parents
// than drag the rest along.
type Start { described: read Schema, orders: [Order], seed: u64, brittle: [Order] = [] }

// If a row has dragged its tree along, this starts again, and takes rows that are better. Failing
// that, it lets a few rows lose their parents.
fn Start.undragged(self, take first: Database) -> Database {
  brittle = @orders.filter(order => drag.has_happened(first, order))
  if brittle.is_empty() { return first }
  var seeds = chance.stream(@seed, "", "fresh starts"), dragged = 0
  for _ in 0..fresh_starts {
    other = Start { ..self, seed: seeds.next() }.rows() catch Refusal(_) { break }
    if @orders.any(order => drag.has_happened(other, order)) {
      dragged += 1
      if dragged == dragged_starts { break }
    } else if keeps_shares(other, first) {
      return other
    }
  }

  Start { ..self, brittle }.rows() catch Refusal(_) { first }
}

// The result has its own schema, whose ranges are narrowed.
fn Start.rows(self) -> Database {
  narrowed = date_order.narrow(@described, @orders)
  if @first_try(narrowed) is some(draft) { return draft }
  if not counts.are_possible(date_order.counted(narrowed, @orders)) {
    fail count_conflict(@described, @orders, @seed)
  }

  search.rows(@described, narrowed, @orders, @brittle, @seed)
}

// The ordinary way, which needs no search: every row leaves room for the dates that may follow it.
// It's none if they can't all do so, or if these rows can't meet their conditions.
fn Start.first_try(self, narrowed: Schema) -> Database? {
  roomy = try with_room_in_every_row(@described, @orders)
  {
    row_counts = dated.choose_counts(roomy, @orders, @seed)
    loosened = loosening.with_compared_columns_full(roomy)
    var draft = dealer.draft(loosened, @orders, row_counts, [], @seed)
    reorder.all(edit draft, @orders, @brittle, Map(), @seed)
    if @orders.any(order => order.is_inherited()) { agreement.mend(edit draft, @orders, @seed) }
    if not date_order.is_squeezed(roomy, narrowed, @orders) { return draft }
    return @unsqueezed(draft, narrowed)
  } catch Unmet(_) {
    return none
  }
}

// Narrower ranges are no help if a required date follows an optional one, or a later one is unique.
fn with_room_in_every_row(described: Schema, orders: [Order]) -> Schema? {
  if not dated.needed(described, orders).is_empty() { return none }
  if not room.unique_later_dates(described, orders).is_empty() { return none }
  roomy = try date_order.leave_room(described, orders)
  if counts.are_possible(roomy) { roomy } else { none }
}

// Narrow ranges can cost a unique date its values, or a row its parent, so new rows are best. But
// they can run out of room where the squeezed ones didn't, and spreading those always works.
fn Start.unsqueezed(self, take squeezed: Database, narrowed: Schema) -> Database {
  {
    fresh = Attempt { schema: narrowed, orders: @orders, seed: @seed, brittle: @brittle }.rows()
    if keeps_shares(fresh, squeezed) or not @brittle.is_empty() { return fresh }
  } catch Stuck(_) | Unmet(_) {}

  var draft = squeezed.widened(narrowed)
  room.spread(edit draft, @orders, @brittle, @seed)
  agreement.mend(edit draft, @orders, @seed)
  draft
}

fn keeps_shares(draft: Database, before: Database) -> Bool {
  draft.schema.places().all(place => missed_share(draft, place) <= missed_share(before, place))
}

// By how many rows a column misses its share of empty ones.
fn missed_share(draft: Database, place: Place) -> Int {
  rows = draft.tables[place.table]
  filled = rows.columns[place.column].count(cell => cell is not none)
  (filled - draft.schema.column(place).filled_share(rows.count)).abs()
}

// Date order can leave a unique date too few values. It's then part of the conflict.
fn count_conflict(described: Schema, orders: [Order], seed: u64) -> Refusal {
  (dates, schema) =
    date_order.blame(described, orders, narrowed => not counts.are_possible(narrowed))
  _ = counts.choose(schema, references.plan(schema), seed, Map()) catch refused {
    :conflict(summary, demands) = refused else return refused
    return :conflict(summary, Set.of(demands + dates).keys())
  }

  panic("these counts aren't possible")
}
