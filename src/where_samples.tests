// Tries generated descriptions with conditions, and with every kind of column and date.
import random { Rng }
import ./helpers { complaint }
import ./model { load, statements }
import ./parse
import ./samples { Column, Condition, Reference, Table, describe, one_in }
import ./snug

// Conditions need several ways to reach one table, so this adds references as well.
fn draw(edit rng: Rng, prefix: Str) -> List<Table> {
  var tables = samples.draw(edit rng, 14, prefix)
  for index in 0..tables.size {
    for _ in 0..rng.below(3) {
      target = rng.below(if index == 0 or one_in(edit rng, 4) { tables.size } else { index })
      if tables[target].key() is none { continue }
      var column = Column { kind: :reference(Reference { target }) }
      if target >= index or one_in(edit rng, 4) {
        column.empty_percent = samples.draw_percent(edit rng)
      }

      tables[index].columns.push(column)
    }
  }

  samples.add_orders(edit rng, edit tables)
  for _ in 0..12 { add_condition(edit rng, edit tables) }
  tables
}

// Adds none if the one that's drawn is a mistake.
fn add_condition(edit rng: Rng, edit tables: List<Table>) {
  index = rng.below(tables.size)
  at = rng.below(tables[index].columns.size)
  condition = rng.choice(samples.comparisons(tables, index, at)) else return
  var changed = copy tables
  if edit changed[index].columns[at].kind is :reference(reference) {
    reference.conditions.push(Condition { ..condition, is_equal: not one_in(edit rng, 3) })
  }

  _ = parse.schema(describe(changed)) catch _ { return }
  tables = changed
}

pub fn draw_accepted(edit rng: Rng, seed: u64, prefix: Str = "t") -> List<Table> {
  for _ in 0..1000 {
    tables = draw(edit rng, prefix)
    description = describe(tables)
    if description.contains("where") and complaint(description, seed) == "accepted" {
      return tables
    }
  }

  panic("nothing is accepted")
}

test "conditions hold after every statement, and so does every other wish" (seed: u64) {
  set_time_limit(120s)
  var rng = random.new(seed)
  for _ in 0..2 {
    expect model.flaw(draw_accepted(edit rng, seed), seed) == none
  }
}

test "neither unrelated tables nor the order in the file change rows with conditions" (seed: u64) {
  set_time_limit(120s)
  var rng = random.new(seed)
  (ours, theirs) = (draw_accepted(edit rng, seed), draw_accepted(edit rng, seed, "u"))
  model.expect_independent(edit rng, ours, theirs, seed)
}

// Fits the tables snugly around the rows that this SQL loads, and judges the answer for that.
// Returns whether the search found rows again.
fn is_found_again(tables: [Table], sql: [Text], seed: u64) -> Bool {
  fitted = snug.snug(tables, load(tables, sql))
  outcome = complaint(describe(fitted), seed)
  if outcome == "accepted" {
    expect model.flaw(fitted, seed) == none
  } else {
    expect outcome.starts_with("f: no rows were found")
  }

  outcome == "accepted"
}

test "conditions that some rows meet are never called impossible" (seed: u64) {
  set_time_limit(120s)
  var rng = random.new(seed)
  tables = draw_accepted(edit rng, seed)
  _ = is_found_again(tables, statements(describe(tables), seed), seed)
}

// The search hardly ever gives up on a drawn sample that's possible, so this one is written by
// hand.
test "conditions that some rows meet aren't called impossible, even if the search gives up" {
  sql = statements(describe(samples.one_against_many(are_tied: true)), 1)
  expect not is_found_again(samples.one_against_many(are_tied: false), sql, 1)
}
