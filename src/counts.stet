// Decides how many rows each table gets, or says which demands on the counts conflict.
import ./chance
import ./limits { Limit }
import ./load_order { Plan }
import ./refusal { Reason, Refusal }
import ./schema { Column, Count, Reference, Schema, max_rows }

pub fn choose(schema: Schema, plan: Plan, seed: u64) -> List<Count> {
  limits.solve(
    demands(schema),
    schema.tables.size,
    parents_first(schema, plan),
    (table, low, high) => {
      var rng = chance.stream(seed, schema.tables[table].name, "row count")
      rng.between(low, high)
    },
  ) catch conflict {
    fail Refusal.conflict("these counts can't all hold", conflict.limits.map(limit => limit.reason))
  }
}

// The order in which counts are settled. It doesn't depend on where a table is in the file, and
// adding a table doesn't change it for the others.
fn parents_first(schema: Schema, plan: Plan) -> List<Size> {
  var depths = List.filled(schema.tables.size, 0)
  for table in plan.order {
    for column in schema.tables[table].columns {
      if column.kind is :reference(reference) and not column.is_optional() {
        depths[table] = max(depths[table], depths[reference.target] + 1)
      }
    }
  }

  plan.order.sorted_by(table => (depths[table], schema.tables[table].name[..]))
}

fn demands(schema: Schema) -> List<Limit> {
  var all = List<Limit>()
  for index, table in schema.tables {
    all += size_demands(schema, index)
    for column in table.columns {
      if column.kind is :reference(reference) {
        all += reference_demands(schema, index, column, reference)
      }
    }
  }

  all
}

fn rows_text(count: Int) -> Text { count.with_noun("row", "rows") }

fn size_demands(schema: Schema, index: Size) -> List<Limit> {
  table = schema.tables[index]
  rows = table.rows
  at_least = Reason { line: table.line, text: "{table.name} has at least {rows_text(rows.low)}" }
  at_most = Reason { line: table.line, text: "{table.name} has at most {rows_text(rows.high)}" }
  [
    Limit { factor: rows.low, per: [index], reason: at_least },
    Limit { table: index, scale: rows.high, reason: at_most },
  ]
}

fn reference_demands(
  schema: Schema,
  index: Size,
  column: Column,
  reference: Reference,
) -> List<Limit> {
  if column.is_optional() { return [] }
  text = "{schema.tables[index].name}.{column.name} requires a row of {schema.tables[reference.target].name}"
  [
    Limit {
      table: index,
      scale: max_rows,
      per: [reference.target],
      reason: Reason { line: column.line, text },
    },
  ]
}
