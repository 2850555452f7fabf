// Judges the refusals of conditions, by trying every way to fill the references of a few tiny
// tables.
import random { Rng }
import ./helpers { complaint }
import ./model
import ./samples { Column, Condition, Plain, Range, Reference, Table, one_in }

data Spot { table: Size, column: Size }

// A table's key comes first. Conditions only read the references that come earlier in `spots`.
data Sample { tables: List<Table>, spots: List<Spot> }

fn draw(edit rng: Rng) -> Sample {
  key = Column { kind: :plain(Plain { text: "serial" }), is_key: true }
  var sample = Sample { tables: [], spots: [] }
  for index in 0..rng.between(2, 3) {
    count = rng.between(1, 3)
    sample.tables.push(Table {
      name: "t{index}",
      rows: Range { low: count, high: count },
      columns: [key],
    })
  }

  for _ in 0..rng.between(2, 4) { add_reference(edit rng, edit sample) }
  edit last = sample.tables[sample.tables.size - 1]
  required = List
    .filled_by(last.columns.size, at => Size(at))
    .filter(at => at > 0 and not last.columns[at].is_optional())
  if required.size >= 2 and one_in(edit rng, 2) { last.lists.push(required) }
  sample
}

fn add_reference(edit rng: Rng, edit sample: Sample) {
  count = sample.tables.size
  table = max(rng.below(count), rng.below(count))
  target = rng.below(if table == 0 or one_in(edit rng, 6) { count } else { table })
  is_optional = target >= table or one_in(edit rng, 6)
  var reference = Reference {
    target,
    least: if target != table and one_in(edit rng, 5) { 1 } else { 0 },
    most: if one_in(edit rng, 4) { some(rng.between(1, 2)) } else { none },
  }

  spot = Spot { table, column: sample.tables[table].columns.size }
  sample.tables[table].columns.push(Column {
    kind: :reference(reference),
    is_unique: one_in(edit rng, 8),
    empty_percent: if is_optional { samples.draw_percent(edit rng) } else { none },
  })

  choices = samples.comparisons(sample.tables, table, spot.column)
    .filter(condition => not read_spots(sample.tables, spot, condition).has(spot))
  for condition in rng.sample(choices, min(choices.size, rng.between(1, 2))) {
    could_be_empty = read_spots(sample.tables, spot, condition)[1..]
      .any(other => sample.tables[other.table].columns[other.column].is_optional())
    is_equal = (is_optional or not could_be_empty) and one_in(edit rng, 2)
    reference.conditions.push(Condition { ..condition, is_equal })
  }

  sample.tables[table].columns[spot.column].kind = :reference(reference)
  sample.spots.push(spot)
}

fn reference_at(tables: [Table], spot: Spot) -> read Reference {
  :reference(reference) =
    tables[spot.table].columns[spot.column].kind else panic("it's a reference")
  reference
}

// The left side, and then the way to the right.
fn read_spots(tables: [Table], spot: Spot, condition: Condition) -> List<Spot> {
  left = Spot { table: reference_at(tables, spot).target, column: condition.left }
  column = condition.via else return [left, Spot { ..spot, column: condition.right }]
  via = Spot { ..spot, column }
  [left, via, Spot { table: reference_at(tables, via).target, column: condition.right }]
}

// For each table and column, the cells so far. Each is a row, and a key's is its own.
type Filled = List<List<List<Int?>>>

fn is_possible(sample: Sample) -> Bool {
  var filled: Filled = sample.tables.map(table => {
    keys = List.filled_by(table.rows?.low else 0, row => some(row))
    [keys] + List.filled(table.columns.size - 1, List<Int?>())
  })

  can_finish(sample.tables, sample.spots, edit filled)
}

fn can_finish(tables: [Table], spots: [Spot], edit filled: Filled) -> Bool {
  spot = spots.first() else return true
  row = filled[spot.table][spot.column].size
  if row == filled[spot.table][0].size {
    return is_complete(tables, spot, filled) and can_finish(tables, spots[1..], edit filled)
  }

  var choices = copy filled[reference_at(tables, spot).target][0]
  if tables[spot.table].columns[spot.column].is_optional() { choices.push(none) }
  for cell in choices {
    if cell is some(target) and not may_refer(tables, spot, filled, row, target) { continue }
    filled[spot.table][spot.column].push(cell)
    if can_finish(tables, spots, edit filled) { return true }
    _ = filled[spot.table][spot.column].pop()
  }

  false
}

fn may_refer(tables: [Table], spot: Spot, filled: Filled, row: Int, target: Int) -> Bool {
  reference = reference_at(tables, spot)
  if reference.target == spot.table and target >= row { return false }
  reference.conditions.all(condition => {
    spots = read_spots(tables, spot, condition)
    left = filled[spots[0].table][spots[0].column][target]
    var right: Int? = row
    for step in spots[1..] { right = filled[step.table][step.column][right else break] }
    (left is not none and left == right) == condition.is_equal
  })
}

fn is_complete(tables: [Table], spot: Spot, filled: Filled) -> Bool {
  reference = reference_at(tables, spot)
  cells = filled[spot.table][spot.column]
  most = if tables[spot.table].columns[spot.column].is_unique { 1 } else { reference.most else 3 }
  for target in filled[reference.target][0] {
    if not reference.least <= cells.count(cell => cell == target) <= most { return false }
  }

  tables[spot.table].lists.filter(list => list.last() == spot.column).all(list => {
    Set.of(List.filled_by(cells.size, row => list.map(at => filled[spot.table][at][row]))).size
      == cells.size
  })
}

// Judges the answer for a sample, and returns whether the search gave up though it's possible.
fn is_given_up(sample: Sample, seed: u64) -> Bool {
  outcome = complaint(samples.describe(sample.tables), seed)
  if outcome == "accepted" {
    expect model.flaw(sample.tables, seed) == none
    return false
  }

  if outcome.starts_with("f: these references form a circle") { return false }
  expect outcome.starts_with("f: these counts") or outcome.contains(" where ")
  if not is_possible(sample) { return false }
  expect outcome.starts_with("f: no rows were found")
  true
}

test "tiny tables with conditions are refused just when no references would do" (seed: u64) {
  set_time_limit(120s)
  var rng = random.new(seed)
  drawn = List.filled_by(6, _ => draw(edit rng))

  // The search may give up on a tight description, but should do so very seldom.
  expect drawn.count(sample => is_given_up(sample, seed)) <= 1
}

// The search hardly ever gives up on a drawn sample that's possible, so this one is written by
// hand.
test "tiny tables that defeat the search aren't called impossible" {
  tables = samples.one_against_many(are_tied: false)
  spots = List.filled_by(tables[1].columns.size - 1, at => Spot { table: 1, column: at + 1 })
  expect is_given_up(Sample { tables, spots }, 1)
}
