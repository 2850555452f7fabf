// Deals each table's rows, a column or a unique list at a time.
import random { Rng }
import ./agreement
import ./chance
import ./database { Cells, Database, Rows }
import ./date_order { Order }
import ./dated { Quotas }
import ./deal { Deck }
import ./references
import ./schema { Count, Place, Reference, Schema, Table }
import ./words

// Deals every table's rows, and makes them meet their conditions. Their dates aren't in order yet.
pub fn draft(
  schema: Schema,
  orders: [Order],
  row_counts: [Count],
  stuck: [Place],
  seed: u64,
) -> Database {
  quotas = dated.quotas(schema, orders, row_counts)
  var dealt = tables(schema, row_counts, quotas, stuck, seed)

  // A table's rows are ranked at random, and every reference that can only use some takes the
  // first.
  var usable = Map<Place, List<Int>>()
  for place, size in quotas.usable {
    Reference { target, uses } = schema.reference(place)
    if target == place.table or uses.low > 0 { continue }
    var rng = chance.stream(seed, schema.tables[target].name, "dated rows")
    ranked = deal.sample(edit rng, size, row_counts[target])
    for edit cell in dealt[place.table].columns[place.column] { cell = cell.map(at => ranked[at]) }
    usable[place] = ranked
  }

  var settled = Database { schema, tables: dealt, plan: references.plan(schema) }
  agreement.settle(edit settled, usable, seed)
  settled
}

// Each table is dealt by itself, so neither conditions nor date order hold yet.
pub fn tables(
  schema: Schema,
  row_counts: [Count],
  quotas: Quotas,
  stuck: [Place],
  seed: u64,
) -> List<Rows> {
  List.filled_by(schema.tables.size, index => {
    Dealer { table: schema.tables[index], index, counts: row_counts, quotas, stuck, seed }.rows()
  })
}

// All that one table's rows depend on. Of the counts, only its own and its targets' matter.
// `stuck` has the references and dates that found no room in earlier attempts.
type Dealer {
  table: read Table,
  index: Size,
  counts: [Count],
  quotas: read Quotas,
  stuck: [Place],
  seed: u64,
}

fn Dealer.place(self, column: Size) -> Place { Place { table: @index, column } }

fn Dealer.was_stuck(self, column: Size) -> Bool { @stuck.has(@place(column)) }

fn Dealer.count(self) -> Count { @counts[@index] }

fn Dealer.rows(self) -> Rows {
  var dealt = Map<Size, Cells>()
  for demand in @table.uniques {
    if demand.columns.any(position => @needs_no_deal(position)) { continue }
    positions = demand.columns.sorted_by(position => @was_stuck(position))
    for at, cells in @dealt_cells(positions, true) { dealt[positions[at]] = cells }
  }

  columns = List.filled_by(@table.columns.size, position => {
    dealt.swap_remove(position) else @cells(position)
  })

  Rows { count: @count(), columns }
}

// Whether `cells` keeps this column unique when it's asked to be, with no need for a deal. It does
// for a reference to its own table too, by giving each parent one child.
fn Dealer.needs_no_deal(self, position: Size) -> Bool {
  kind = @table.columns[position].kind
  kind.never_repeats() or (kind is :reference(reference) and reference.target == @index)
}

fn Dealer.stream(self, position: Size) -> Rng {
  chance.stream(@seed, @table.name, @table.columns[position].name)
}

fn Dealer.cells(self, position: Size) -> Cells {
  kind = @table.columns[position].kind
  if kind is :reference(reference) and reference.target != @index {
    return @dealt_cells([position], false)[0]
  }

  var rng = @stream(position)
  filled = choose_rows(edit rng, @filled_count(position), @count())
  is_unique = @table.unique_with(position) is not none
  size = @deck(position).size
  values = match kind {
    :serial => filled.map(row => Int(row))
    :number(_) | :boolean | :choice(_) | :pattern(_) | :time(_) => filled.map(_ => rng.below(size))
    :words(topic) => {
      people = @people(position)
      filled.map(row => words.of_person(topic, people[row], is_unique) else rng.below(size))
    }
    :reference(reference) => {
      var wants_parent = List.filled(@count(), false)
      for row in filled { wants_parent[row] = true }
      max_children = if is_unique { min(reference.uses.high, 1) } else { reference.uses.high }
      return deal.parents(edit rng, wants_parent, max_children)
    }
  }

  place(values, filled, @count())
}

// Fills several columns together. If there's more than one, none of them is optional, and any that
// were stuck come last.
fn Dealer.dealt_cells(self, positions: [Size], are_distinct: Bool) -> List<Cells> {
  var rng = @stream(positions[0])
  filled = choose_rows(edit rng, @filled_count(positions[0]), @count())
  var decks = positions.map(position => @deck(position))
  if positions.find_where(position => @table.columns[position].kind is :words(_)) is some(at) {
    stretch(edit decks, at, filled.size)
  }

  // A reference needs the fewest targets if the rest of its list is spread evenly.
  var dealt = if are_distinct and positions.any(position => @was_stuck(position)) {
    deal.even_rows(edit rng, filled.size, decks)
  } else {
    deal.rows(edit rng, filled.size, decks, are_distinct)
  }

  if positions.find_where(position => position == @table.grouping()) is some(at) {
    dealt.sort_by_int(row => row[at])
  }

  List.filled_by(positions.size, at => place(dealt.map(row => row[at]), filled, @count()))
}

fn Dealer.deck(self, position: Size) -> Deck {
  kind = @table.columns[position].kind
  size = match kind.supply() {
    :values(count) => count
    :rows_of(target) if target == @index => @count()
    :rows_of(target) => @quotas.usable.get(@place(position)) else @counts[target]
    :endless => if kind is :words(topic) { words.variety(topic) } else { @count() }
  }

  Deck { size, uses: if kind is :reference(reference) { reference.uses } else { none } }
}

// Adds numbered texts to a deck of words, but only if `count` distinct rows need them.
fn stretch(edit decks: List<Deck>, at: Size, count: Count) {
  if count == 0 { return }
  var needed: Int = count
  for other, deck in decks {
    if other != at { needed = needed.ceil_div(deck.size) }
  }

  decks[at].size = max(decks[at].size, needed)
}

// How many rows get a value. An optional column's share of empty rows gives way to the demands.
fn Dealer.filled_count(self, position: Size) -> Count {
  column = @table.columns[position]
  if not column.is_optional() { return @count() }
  var count: Int = @quotas.filled.get(@place(position)) else column.filled_share(@count())
  deck = @deck(position)
  if deck.uses is some(uses) {
    count = count.clamp(uses.low * deck.size, uses.high * deck.size)
  }

  can_run_out = @table.unique_with(position) is not none and column.kind.supply() is not :endless
  if can_run_out { min(count, deck.size) } else { count }
}

// Picks `count` of the rows, in rising order.
fn choose_rows(edit rng: Rng, count: Count, rows: Count) -> List<Size> {
  require count <= rows

  var chosen = List<Size>()
  for row in 0..rows {
    if rng.below(rows - row) < count - chosen.size { chosen.push(row) }
  }

  chosen
}

// Puts each value in its row, and leaves the other rows empty.
fn place(values: [Int], filled: [Size], rows: Count) -> Cells {
  require values.size == filled.size

  var cells: Cells = List.filled(rows, none)
  for index, row in filled { cells[row] = values[index] }
  cells
}

// A row's names and email belong to one person, who is in no other row. A second column with the
// same topic, such as an emergency contact, gets a second person.
fn Dealer.people(self, column: Size) -> List<Int> {
  earlier = @table.columns[..column].count(other => other.kind == @table.columns[column].kind)
  var rng = chance.stream(@seed, @table.name, "person {earlier}")
  deal.sample(edit rng, @count(), max(words.person_count, @count()))
}
