// Judges the refusals of dates across tables, by trying every way to fill a few tiny ones.
import random { Rng }
import ./helpers { complaint, invented, mismatch }
import ./model
import ./samples { Column, Earlier, Plain, Range, Reference, Table, Time, draw_range, one_in }

// A table has its references, then its dates, and last its key.
fn draw(edit rng: Rng) -> List<Table> {
  var tables = List<Table>()
  for index in 0..rng.between(2, 3) {
    least = rng.between(1, 3)
    rows = Range {
      low: least,
      high: if one_in(edit rng, 3) { rng.between(least, 3) } else { least },
    }

    tables.push(Table { name: "t{index}", rows })
    if index > 0 {
      tables[index].columns.push(draw_reference(edit rng, rng.below(index)))
    }

    if index > 1 and one_in(edit rng, 4) {
      tables[index].columns.push(draw_reference(edit rng, rng.below(index)))
    }

    for _ in 0..if one_in(edit rng, 4) { 2 } else { 1 } { add_date(edit rng, edit tables, index) }
    tables[index].columns.push(Column { kind: :plain(Plain { text: "serial" }), is_key: true })
  }

  tables
}

fn draw_reference(edit rng: Rng, target: Size) -> Column {
  least = if one_in(edit rng, 6) { 1 } else { 0 }
  most = if one_in(edit rng, 4) { some(rng.between(1, 2)) } else { none }
  Column {
    kind: :reference(Reference { target, least, most }),
    is_unique: one_in(edit rng, 6),
    empty_percent: if one_in(edit rng, 6) { samples.draw_percent(edit rng) } else { none },
  }
}

fn add_date(edit rng: Rng, edit tables: List<Table>, index: Size) {
  at = tables[index].columns.size
  var column = Column { kind: :time(Time { days: none }) }
  if one_in(edit rng, 6) { column.empty_percent = samples.draw_percent(edit rng) }
  tables[index].columns.push(column)

  choices = samples.dates_to_follow(tables, index, at)
  after = rng.sample(choices, min(choices.size, if one_in(edit rng, 5) { 2 } else { 1 }))
  days = if after.is_empty() {
    Range { low: rng.between(1, 2), high: rng.between(3, 4) }
  } else {
    draw_range(edit rng, 2, 5)
  }

  gap = if after.size == 1 and not one_in(edit rng, 3) {
    some(draw_range(edit rng, 1, 2))
  } else {
    none
  }

  column.kind = :time(Time { days, after, gap })
  column.is_unique = one_in(edit rng, if after.is_empty() { 2 } else { 4 })
  tables[index].columns[at] = column
}

// A cell is a day, or a row of its target. Keys are left out.
type Row = List<Int?>
type Filled = List<List<Row>>

// If `uses_every_wish`, it only looks for rows among which each `after` applies to at least one.
type Search { tables: [Table], uses_every_wish: Bool }

fn Search.can_finish(self, done: Filled = []) -> Bool {
  if done.size == @tables.size { return true }
  @can_add_rows(done, [], @possible_rows(done))
}

// Rows are tried in rising order only, since their order makes no difference.
fn Search.can_add_rows(self, done: Filled, rows: List<Row>, choices: [Row]) -> Bool {
  table = @tables[done.size]
  wanted = table.rows else panic("each table has a count")
  if wanted.has(rows.size) and @is_complete(done, rows) and @can_finish(done + [rows]) {
    return true
  }

  if rows.size == wanted.high { return false }
  for at, row in choices {
    if can_add(table, rows, row) and @can_add_rows(done, rows + [row], choices[at..]) {
      return true
    }
  }

  false
}

// Every row of the next table whose dates are in order.
fn Search.possible_rows(self, done: Filled) -> List<Row> {
  var rows: List<Row> = [[]]
  for column in @tables[done.size].columns.filter(column => not column.is_key) {
    rows = rows.flat_map(row => {
      var cells = List<Int?>()
      if column.is_optional() { cells.push(none) }
      for value in 0..=5 {
        if @may_hold(done, row, column, value) { cells.push(value) }
      }

      cells.map(cell => row + [cell])
    })
  }

  rows
}

fn Search.may_hold(self, done: Filled, row: Row, column: Column, value: Int) -> Bool {
  if column.kind is :reference(reference) { return value < done[reference.target].size }
  :time(Time { days: some(days), after, gap, .. }) = column.kind else panic("that's a date")
  days.has(value) and after.all(earlier => {
    owner = if earlier.via is some(via) {
      done[samples.earlier_table(@tables, done.size, earlier)][row[via] else return true]
    } else {
      row
    }

    day = owner[earlier.column] else return false
    day < value and (gap is none or gap?.has(value - day) == true)
  })
}

fn uses(rows: [Row], at: Size, value: Int) -> Int { rows.count(row => row[at] == value) }

fn can_add(table: Table, rows: [Row], row: Row) -> Bool {
  for at, cell in row {
    times = uses(rows, at, cell else continue) + 1
    column = table.columns[at]
    if column.is_unique and times > 1 { return false }
    if column.kind is :reference(reference) and times > (reference.most else times) { return false }
  }

  true
}

fn Search.is_complete(self, done: Filled, rows: [Row]) -> Bool {
  for at, column in @tables[done.size].columns {
    if column.kind is :reference(reference) {
      for value in 0..done[reference.target].size {
        if uses(rows, at, value) < reference.least { return false }
      }
    } else if @uses_every_wish and column.kind is :time(time) {
      if not time.after.all(earlier => rows.any(row => applies(earlier, row, at))) { return false }
    }
  }

  true
}

fn applies(earlier: Earlier, row: Row, at: Size) -> Bool {
  row[at] is not none and row[earlier.via else at] is not none
}

// What's wrong with the program's answer, if anything.
fn misjudged(tables: [Table], seed: u64) -> Text? {
  description = samples.describe(tables)
  outcome = complaint(description, seed)
  if outcome == "accepted" { return model.flaw(tables, seed) }
  uses_every_wish = outcome.starts_with("f: these dates can't all hold")
  search = Search { tables, uses_every_wish }
  if search.can_finish() { "{outcome}\nbut this is possible:\n{description}" } else { none }
}

test "tiny tables are refused just when no dates and references would do" (seed: u64) {
  set_time_limit(120s)
  var rng = random.new(seed), given_up = List<Text>()
  for _ in 0..40 {
    tables = draw(edit rng)
    wrong = misjudged(tables, seed) else continue
    expect mismatch(wrong, samples.may_give_up(tables, wrong), true) == none
    given_up.push(wrong)
  }

  expect given_up.size <= 2
}

// Drops each `after`, `each` and `unique` whose line isn't named.
fn only_lines(tables: [Table], named: [Int]) -> List<Table> {
  var kept = copy tables, line = 0
  for edit table in kept {
    line += 1
    for edit column in table.columns {
      line += 1
      if named.has(line) { continue }
      column.is_unique = false
      column.kind = match column.kind {
        :time(time) => :time(Time { days: time.days })
        :reference(reference) => :reference(Reference { target: reference.target })
        :plain(plain) => :plain(plain)
      }
    }
  }

  // One day is as good as another for a date that's left with no demands, and is quicker to search.
  followed = followed_dates(kept)
  for index, edit table in kept {
    for at, edit column in table.columns {
      if column.kind is :time(time)
          and time.after.is_empty()
          and not column.is_unique
          and not followed.has((index, at)) {
        column.kind = :time(Time { days: Range { low: 1, high: 1 } })
      }
    }
  }

  kept
}

fn followed_dates(tables: [Table]) -> List<(Size, Size)> {
  var found = List<(Size, Size)>()
  for index, table in tables {
    for column in table.columns {
      :time(time) = column.kind else continue
      for earlier in time.after {
        found.push((samples.earlier_table(tables, index, earlier), earlier.column))
      }
    }
  }

  found
}

test "the lines that are said to conflict do so without the others" (seed: u64) {
  set_time_limit(120s)
  var rng = random.new(seed)
  for _ in 0..20 {
    tables = draw(edit rng)
    description = samples.describe(tables)
    _ = invented(description, seed) catch refused {
      :conflict(summary, reasons) = refused else panic("{refused.message("f")}")
      if not summary.ends_with("can't all hold") { continue }
      named = only_lines(tables, reasons.map(reason => reason.line))
      search = Search { tables: named, uses_every_wish: summary.starts_with("these dates") }
      expect mismatch(description + refused.message("f"), search.can_finish(), false) == none
      continue
    }
  }
}

// Adds a table whose dates have gaps, and no ranges.
fn add_follower(edit rng: Rng, edit tables: List<Table>) {
  index = tables.size
  reference = Column {
    kind: :reference(Reference { target: rng.below(index) }),
    empty_percent: if one_in(edit rng, 3) { none } else { samples.draw_percent(edit rng) },
  }

  tables.push(Table { name: "t{index}", rows: Range { low: 1, high: 4 }, columns: [reference] })
  for at in 1..=rng.between(1, 3) {
    tables[index].columns.push(Column { kind: :time(Time { days: none }), empty_percent: 0 })
    after = rng.sample(samples.dates_to_follow(tables, index, at), 1)
    if not after.any(earlier => is_optional(tables, index, earlier)) and not one_in(edit rng, 3) {
      tables[index].columns[at].empty_percent = none
    }

    gap = draw_range(edit rng, 1, 3)
    tables[index].columns[at].kind =
      :time(Time { days: none, has_clock: one_in(edit rng, 3), after, gap })
  }

  tables[index].columns.push(Column { kind: :plain(Plain { text: "serial" }), is_key: true })
}

fn is_optional(tables: [Table], index: Size, earlier: Earlier) -> Bool {
  tables[samples.earlier_table(tables, index, earlier)].columns[earlier.column].is_optional()
}

test "dates with no range are where their gaps lead, however little room there is" (seed: u64) {
  var rng = random.new(seed)
  for _ in 0..20 {
    var tables = draw(edit rng)
    if complaint(samples.describe(tables), seed) != "accepted" { continue }
    for _ in 0..2 { add_follower(edit rng, edit tables) }
    expect model.flaw(tables, seed) == none
  }
}

test "tables with little room don't depend on unrelated ones, nor those on them" (seed: u64) {
  var rng = random.new(seed)
  for _ in 0..10 {
    (ours, theirs) = (draw(edit rng), model.draw_accepted(edit rng, seed, "u"))
    if complaint(samples.describe(ours), seed) != "accepted" { continue }
    model.expect_independent(edit rng, ours, theirs, seed)
  }
}
