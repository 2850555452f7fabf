// Tries generated descriptions with copies of every kind of column, in circles and with conditions.
import random { Rng }
import ./helpers { complaint, invented, values }
import ./model
import ./samples { Table, describe, describe_table }
import ./where_samples

// These have no copies yet. Copies are hardest where a reference waits, so each has one that does.
fn draw_circle(edit rng: Rng, seed: u64, has_conditions: Bool) -> List<Table> {
  for _ in 0..1000 {
    tables = if has_conditions {
      where_samples.draw_accepted(edit rng, seed)
    } else {
      model.draw_accepted(edit rng, seed)
    }

    if model.statements(describe(tables), seed).any(line => line.starts_with("UPDATE")) {
      return tables
    }
  }

  panic("no reference waits")
}

test "the SQL loads, and leaves each copy equal to its original" (seed: u64, has_conditions: Bool) {
  set_time_limit(120s)
  var rng = random.new(seed)
  var tables = draw_circle(edit rng, seed, has_conditions)
  samples.add_copies(edit rng, edit tables)
  expect model.flaw(tables, seed) == none
}

// Each copy goes anywhere below its table's heading.
fn describe_scattered(edit rng: Rng, tables: [Table]) -> Text {
  var text = ""
  for table in tables {
    described = describe_table(tables, table)
    var lines = described.lines().filter(line => not line.contains(" copy "))
    for line in described.lines().filter(line => line.contains(" copy ")) {
      lines.insert(rng.between(1, lines.size), line)
    }

    text += "{lines.join("\n")}\n"
  }

  text
}

test "adding copies changes no other column" (seed: u64, has_conditions: Bool) {
  set_time_limit(120s)
  var rng = random.new(seed)
  plain = draw_circle(edit rng, seed, has_conditions)
  var tables = copy plain
  samples.add_copies(edit rng, edit tables)
  before = invented(describe(plain), seed)
  after = invented(describe_scattered(edit rng, tables), seed)
  for table in plain {
    for name in model.column_names(table) {
      expect values(after, "{table.name}.{name}") == values(before, "{table.name}.{name}")
    }
  }
}

test "copies don't decide whether a description is refused" (seed: u64) {
  var rng = random.new(seed)
  var tables = samples.draw(edit rng, 18)
  samples.add_orders(edit rng, edit tables)
  is_accepted = complaint(describe(tables), seed) == "accepted"
  samples.add_copies(edit rng, edit tables)
  expect (complaint(describe(tables), seed) == "accepted") == is_accepted
}
