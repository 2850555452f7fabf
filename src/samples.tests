// Draws whole descriptions for the tests. A sample says what a user would mean by its text, in
// types that share nothing with the program's, so that it can judge the parser too.
import random { Rng }

pub data Range { low: Int, high: Int }

pub fn Range.has(self, number: Int) -> Bool { @low <= number <= @high }

pub data Table {
  name: Text,
  rows: Range?,
  columns: List<Column> = [],
  lists: List<List<Size>> = [],  // Each of these is a line such as `unique a, b`.
  copies: List<Copied> = [],     // These come after the columns, and are numbered on from them.
}

pub data Copied { via: Size, column: Size }

pub data Column {
  kind: Kind,
  is_key: Bool = false,
  is_unique: Bool = false,
  empty_percent: Int? = none,
}

pub type Kind = plain(Plain) | reference(Reference) | time(Time)

// `literals` has every value as SQL writes it, or is empty if there are too many to run out.
pub data Plain { text: Text, literals: List<Text> = [] }

pub data Reference {
  target: Size,
  least: Int = 0,
  most: Int? = none,
  conditions: List<Condition> = [],
}

pub data Condition { left: Size, is_equal: Bool, via: Size?, right: Size }

// Both ranges are in days, and day 1 is 2024-01-01.
pub data Time {
  days: Range?,
  has_clock: Bool = false,
  after: List<Earlier> = [],
  gap: Range? = none,
}

pub data Earlier { via: Size?, column: Size }

pub fn Column.is_optional(self) -> Bool { @empty_percent is not none }

pub fn Table.key(self) -> Size? { @columns.find_where(column => column.is_key) }

// Every set of columns that mustn't repeat.
pub fn Table.unique_sets(self) -> List<List<Size>> {
  var sets = copy @lists
  for at, column in @columns {
    if column.is_key or column.is_unique { sets.push([at]) }
  }

  sets
}

pub fn describe(tables: [Table]) -> Text {
  tables.map(table => describe_table(tables, table)).join("")
}

// The heading is followed by a line for each column, each copy and each unique list.
pub fn describe_table(tables: [Table], table: Table) -> Text {
  rows = table.rows.map(range => " {range.low} to {range.high} rows") else ""
  var text = "table {table.name}{rows}\n"
  for at, column in table.columns {
    text += "c{at} {kind_text(tables, column.kind)}"
    if column.is_key { text += " key" }
    if column.is_unique { text += " unique" }
    if column.empty_percent is some(percent) { text += " optional {percent}% empty" }
    text += "\n"
  }

  for at, copied in table.copies {
    text += "c{table.columns.size + at} copy c{copied.via}.c{copied.column}\n"
  }

  for list in table.lists { text += "unique {list.map(at => "c{at}").join(", ")}\n" }
  text
}

fn kind_text(tables: [Table], kind: Kind) -> Text {
  match kind {
    :plain(plain) => plain.text
    :reference(Reference { target, least, most, conditions }) => {
      uses = most.map(high => " {least} to {high} each")
        else if least > 0 { " {least} or more each" } else { "" }
      wanted = conditions.map(condition_text).join(" and ")
      "ref {tables[target].name}{uses}{if wanted == "" { "" } else { " where {wanted}" }}"
    }
    :time(time) => time_text(time)
  }
}

fn condition_text(condition: Condition) -> Text {
  verb = if condition.is_equal { "is" } else { "is not" }
  "c{condition.left} {verb} {condition.via.map(at => "c{at}.") else ""}c{condition.right}"
}

fn time_text(time: Time) -> Text {
  var text: Text = if time.has_clock { "timestamp" } else { "date" }
  if time.days is some(days) {
    text += " 2024-01-{days.low.zero_pad(2)} to 2024-01-{days.high.zero_pad(2)}"
  }

  names = time.after.map(earlier => "{earlier.via.map(at => "c{at}.") else ""}c{earlier.column}")
  if not names.is_empty() { text += " after {names.join(", ")}" }
  if time.gap is some(gap) { text += " by {gap.low} to {gap.high} days" }
  text
}

const scarce_kinds: List<Plain> = [
  Plain { text: "boolean", literals: ["false", "true"] },
  Plain { text: "number 7", literals: ["7"] },
  Plain { text: "number -0.1 to 0.1", literals: ["-0.1", "0.0", "0.1"] },
  Plain { text: `one_of "", "NULL", "it's, ""so"""`, literals: ["''", "'NULL'", `'it''s, "so"'`] },
  Plain { text: `pattern "');#"`, literals: List.filled_by(10, digit => "''');{digit}'") },
]

const ample_kinds = [
  "serial",
  "number 10 to 9999",
  `pattern "??-#"`,
  "uuid",
  "phone",
  "first_name",
  "last_name",
  "full_name",
  "username",
  "email",
  "company",
  "product",
  "street",
  "city",
  "country",
  "sentence",
]

pub fn one_in(edit rng: Rng, odds: Int) -> Bool { rng.below(odds) == 0 }

pub fn pick(edit rng: Rng, choices: [Text]) -> Text { choices[rng.below(choices.size)] }

pub fn draw_range(edit rng: Rng, low: Int, high: Int) -> Range {
  (first, second) = (rng.between(low, high), rng.between(low, high))
  Range { low: min(first, second), high: max(first, second) }
}

pub fn draw_percent(edit rng: Rng) -> Int { [0, 0, 20, 50, 100][rng.below(5)] }

// Up to four tables, whose dates follow no others. Only their counts can be refused.
pub fn draw(edit rng: Rng, max_rows: Int, prefix: Str = "t") -> List<Table> {
  count = rng.between(1, 4)
  var tables = List<Table>()
  for index in 0..count {
    var table = Table { name: "{prefix}{index}", rows: draw_range(edit rng, 0, max_rows) }
    for _ in 0..rng.between(1, 5) { table.columns.push(draw_column(edit rng, index, count)) }
    add_lists(edit rng, edit table)
    if table.columns.any(column => is_bounded_by(tables, column)) and one_in(edit rng, 2) {
      table.rows = none
    }

    tables.push(table)
  }

  for index in 0..count {
    is_target = tables.any(table => table.columns.any(column => target_of(column) == index))
    if is_target or one_in(edit rng, 2) { add_key(edit rng, edit tables[index]) }
  }

  tables
}

pub fn target_of(column: Column) -> Size? {
  if column.kind is :reference(reference) { reference.target } else { none }
}

// A required reference leads to an earlier table. An optional one leads anywhere, so circles form.
fn draw_column(edit rng: Rng, table: Size, table_count: Size) -> Column {
  kind: Kind = match rng.below(7) {
    0 => :plain(scarce_kinds[rng.below(scarce_kinds.size)])
    1 => :plain(Plain { text: ample_kinds[rng.below(ample_kinds.size)] })
    2 | 3 => :time(Time { days: draw_range(edit rng, 1, 9), has_clock: one_in(edit rng, 3) })
    else => {
      target = rng.below(if table == 0 or one_in(edit rng, 3) { table_count } else { table })
      least = if target == table { rng.below(16) / 15 } else { [0, 0, 0, 1, 2][rng.below(5)] }
      most = if one_in(edit rng, 2) { none } else { some(rng.between(least, 3)) }
      :reference(Reference { target, least, most })
    }
  }

  var column = Column { kind, is_unique: one_in(edit rng, 6) }
  if (target_of(column) is some(target) and target >= table) or one_in(edit rng, 5) {
    column.empty_percent = draw_percent(edit rng)
  }

  column
}

fn add_lists(edit rng: Rng, edit table: Table) {
  var free = List.filled_by(table.columns.size, at => Size(at))
  free.retain(at => not table.columns[at].is_optional())
  rng.shuffle(edit free)
  while free.size >= 2 and not one_in(edit rng, 3) {
    table.lists.push(free.split_off(free.size - rng.between(2, min(free.size, 3))))
  }
}

fn is_bounded_by(earlier: [Table], column: Column) -> Bool {
  column.kind is :reference(reference)
    and reference.most is not none
    and not column.is_optional()
    and earlier[reference.target].rows is not none
}

// A key may be of any kind, and in any position.
fn add_key(edit rng: Rng, edit table: Table) {
  edit column = table.columns[rng.below(table.columns.size)]
  if not column.is_optional() and one_in(edit rng, 2) {
    column.is_key = true
  } else {
    kind = Kind.plain(Plain { text: ample_kinds[rng.below(ample_kinds.size)] })
    table.columns.push(Column { kind, is_key: true })
  }
}

// Makes some dates follow others, in their own row or in one that it refers to.
pub fn add_orders(edit rng: Rng, edit tables: List<Table>) {
  for index in 0..tables.size {
    for at in 0..tables[index].columns.size {
      :time(time) = tables[index].columns[at].kind else continue
      choices = dates_to_follow(tables, index, at)
      after = rng.sample(choices, min(choices.size, [0, 1, 1, 1, 2][rng.below(5)]))
      if after.is_empty() { continue }

      var ordered = Time { ..time, after, days: draw_range(edit rng, 1, 14) }
      if after is [only] and one_in(edit rng, 2) {
        ordered.gap = draw_range(edit rng, 1, 3)
        if only.via is none and one_in(edit rng, 2) { ordered.days = none }
      }

      tables[index].columns[at].kind = :time(ordered)
    }
  }
}

pub fn earlier_table(tables: [Table], index: Size, earlier: Earlier) -> Size {
  via = earlier.via else return index
  target_of(tables[index].columns[via]) else panic("a date is followed through a reference")
}

// The search may give up on a tight description if a date that follows others is unique, or a
// required date follows an optional one.
pub fn may_give_up(tables: [Table], outcome: Str) -> Bool {
  if not outcome.starts_with("f: no rows were found") { return false }
  for index, table in tables {
    for at, column in table.columns {
      :time(time) = column.kind else continue
      for earlier in time.after {
        followed = tables[earlier_table(tables, index, earlier)].columns[earlier.column]
        if followed.is_optional() and not column.is_optional() { return true }
        if table.unique_sets().any(set => set.has(at)) { return true }
      }
    }
  }

  false
}

// These are described no later than the column itself, so they never form a circle.
pub fn dates_to_follow(tables: [Table], index: Size, at: Size) -> List<Earlier> {
  columns = tables[index].columns
  var found = List.filled_by(at, column => Earlier { via: none, column })
  for via, column in columns {
    target = target_of(column) else continue
    count = if target < index {
      tables[target].columns.size
    } else if target == index {
      at + 1
    } else {
      0
    }

    found += List.filled_by(count, column_at => Earlier { via, column: column_at })
  }

  found.filter(earlier => {
    column = tables[earlier_table(tables, index, earlier)].columns[earlier.column]
    column.kind is :time(_)
      and (earlier.via is not none or columns[at].is_optional() or not column.is_optional())
  })
}

fn holds_keys_of(column: Column, table: Size, keys: Size) -> Bool {
  target_of(column) == keys or (column.is_key and table == keys)
}

// Every `is` that this reference could have, whatever it would depend on.
pub fn comparisons(tables: [Table], index: Size, at: Size) -> List<Condition> {
  target = target_of(tables[index].columns[at]) else return []
  var starts: List<(Size?, Size)> = [(none, index)], found = List<Condition>()
  for via, column in tables[index].columns { starts.push((via, target_of(column) else continue)) }
  for (via, owner) in starts {
    for right, theirs in tables[owner].columns {
      for left, ours in tables[target].columns {
        var is_alike = false
        for keys in 0..tables.size {
          if holds_keys_of(ours, target, keys) and holds_keys_of(theirs, owner, keys) {
            is_alike = true
          }
        }

        if is_alike { found.push(Condition { left, is_equal: true, via, right }) }
      }
    }
  }

  found
}

// Copies about half of the columns that each table's references lead to.
pub fn add_copies(edit rng: Rng, edit tables: List<Table>) {
  widths = tables.map(table => table.columns.size)
  for edit table in tables {
    for via, reference in table.columns {
      for column in 0..widths[target_of(reference) else continue] {
        if one_in(edit rng, 2) { table.copies.push(Copied { via, column }) }
      }
    }
  }
}

// A description that's possible, but on which the search gives up. The last reference has to differ
// from 80 others, and there are only two targets, so all 80 have to be the same. If they
// `are_tied`, conditions say so too, and the search then finds the rows.
pub fn one_against_many(are_tied: Bool) -> List<Table> {
  key = Column { kind: :plain(Plain { text: "serial" }), is_key: true }
  var columns: List<Column> = [key], differences = List<Condition>()
  for at in 1..=80 {
    var reference = Reference { target: 0 }
    if are_tied and at > 1 {
      reference.conditions.push(Condition { left: 0, is_equal: true, via: none, right: 1 })
    }

    columns.push(Column { kind: :reference(reference) })
    differences.push(Condition { left: 0, is_equal: false, via: none, right: at })
  }

  columns.push(Column { kind: :reference(Reference { target: 0, conditions: differences }) })
  [
    Table { name: "t0", rows: Range { low: 2, high: 2 }, columns: [key] },
    Table { name: "t1", rows: Range { low: 1, high: 1 }, columns },
  ]
}
