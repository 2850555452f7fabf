// Finds the conditions that bind the columns of one unique list to each other.
import ./schema { Condition, Place, Schema }

// The reference `column` is, or is not, the same row of `target` as the reference `source`, or as
// the column `through` of the row that `source` refers to. `cause` has the condition that says so.
pub data Tie {
  column: Size,
  source: Size,
  through: Size?,
  is_equal: Bool,
  target: Size,
  cause: Size,
}

// Splits a list into free columns and tied ones. Each tie's source is free, or is tied before it.
pub fn split(schema: Schema, table: Size, list: [Size]) -> (List<Size>, List<Tie>) {
  open = among(schema, table, list)

  // Taking a column out loses the ties that it's the source of.
  last = open.min_by(tie => {
    (
      not tie.is_equal,
      open.count(other => other.source == tie.column and other.column != tie.source),
    )
  }) else return (copy list, [])

  (free, tied) = split(schema, table, list.filter(column => column != last.column))
  (free, tied + [last])
}

fn among(schema: Schema, table: Size, list: [Size]) -> List<Tie> {
  var found = List<Tie>()
  for cause in list {
    for condition in schema.tables[table].columns[cause].conditions {
      found += ties_of(schema, table, cause, condition)
    }
  }

  found.filter(tie => {
    list.has(tie.column) and list.has(tie.source) and is_binding(schema, table, tie)
  })
}

fn ties_of(schema: Schema, table: Size, cause: Size, condition: Condition) -> List<Tie> {
  Condition { left, right, is_equal, .. } = condition
  if right.is_key { return [] }
  target = schema.reference(schema.side_place(table, right)).target
  var found = List<Tie>()
  if left.is_key {
    through = right.via.map(_ => right.column)
    source = right.via else right.column
    found.push(Tie { column: cause, source, through, is_equal, target, cause })
  }

  if right.via is none {
    through = if left.is_key { none } else { some(left.column) }
    found.push(Tie { column: right.column, source: cause, through, is_equal, target, cause })
  }

  found
}

// An `is not` rules nothing out where a side is empty.
fn is_binding(schema: Schema, table: Size, tie: Tie) -> Bool {
  column = tie.through else return true
  owner = schema.reference(Place { table, column: tie.source }).target
  tie.is_equal or not schema.tables[owner].columns[column].is_optional()
}
