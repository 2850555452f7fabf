// Finds the conditions that bind the columns of one unique list to each other.
import ./schema { Condition, Schema }

// The reference `column` is, or is not, the same row of `target` as the reference `source`, or as
// the column `through` of the row that `source` refers to. `cause` has the condition that says so.
pub data Tie {
  column: Size,
  source: Size,
  through: Size?,
  is_equal: Bool,
  target: Size,
  cause: Size,
}

pub spec fn is_covered(free: [Size], tied: [Tie], column: Size) -> Bool {
  free.has(column) or any tie in tied { tie.column == column }
}

// Each tie is real, and its source is free or is tied before it.
pub spec fn are_in_order(schema: Schema, table: Size, free: [Size], tied: [Tie]) -> Bool {
  last = tied.last() else return true
  is_binding(schema, table, last)
    and is_covered(free, tied[..tied.size - 1], last.source)
    and are_in_order(schema, table, free, tied[..tied.size - 1])
}

pub spec fn is_split(schema: Schema, table: Size, list: [Size], free: [Size], tied: [Tie]) -> Bool {
  are_in_order(schema, table, free, tied)
    and every column in list { is_covered(free, tied, column) }
}

// Splits a list into free columns and tied ones.
pub fn split(schema: Schema, table: Size, list: [Size]) -> (List<Size>, List<Tie>) {
  claim is_split(schema, table, list, result.0, result.1)

  open = offered(schema, table, list).filter(tie => {
    list.has(tie.column)
      and list.has(tie.source)
      and tie.source != tie.column
      and is_binding(schema, table, tie)
  })

  // Taking a column out loses the ties that it's the source of.
  last = open.min_by(tie => (not tie.is_equal, dependents(open, tie))) else return (copy list, [])
  (free, tied) = split(schema, table, list.filter(column => column != last.column))
  (free, tied + [last])
}

fn dependents(open: [Tie], tie: Tie) -> Int {
  open.count(other => other.source == tie.column and other.column != tie.source)
}

fn offered(schema: Schema, table: Size, list: [Size]) -> List<Tie> {
  var found = List<Tie>()
  for cause in list {
    for condition in schema.tables[table].columns[cause].conditions {
      found += ties_of(schema, table, cause, condition)
    }
  }

  found
}

fn ties_of(schema: Schema, table: Size, cause: Size, condition: Condition) -> List<Tie> {
  Condition { left, right, is_equal, .. } = condition
  if right.is_key { return [] }
  target = schema.reference(schema.side_place(table, right)).target
  var found = List<Tie>()
  if left.is_key {
    through = right.via.map(_ => right.column)
    source = right.via else right.column
    found.push(Tie { column: cause, source, through, is_equal, target, cause })
  }

  if right.via is none {
    through = if left.is_key { none } else { some(left.column) }
    found.push(Tie { column: right.column, source: cause, through, is_equal, target, cause })
  }

  found
}

// Whether a condition says what the tie does, of references that are never empty. An `is not` rules
// nothing out where a side is empty.
pub fn is_binding(schema: Schema, table: Size, tie: Tie) -> Bool {
  owner = required_target(schema, table, tie.source) else return false
  other = if tie.through is some(column) {
    required_target(schema, owner, column)
  } else {
    some(owner)
  }

  required_target(schema, table, tie.column) == tie.target
    and (tie.is_equal or other == tie.target)
    and table < schema.tables.size
    and tie.cause < schema.tables[table].columns.size
    and schema.tables[table].columns[tie.cause].conditions.any(condition => says(condition, tie))
}

pub fn required_target(schema: Schema, table: Size, at: Size) -> Size? {
  column = try (try schema.tables.get(table)).columns.get(at)
  if column.kind is :reference(reference) and not column.is_optional() {
    reference.target
  } else {
    none
  }
}

pub fn says(condition: Condition, tie: Tie) -> Bool {
  Condition { left, right, is_equal, .. } = condition
  names_its_target = tie.cause == tie.column
    and left.is_key
    and tie.source == (right.via else right.column)
    and tie.through == right.via.map(_ => right.column)
  names_its_neighbor = tie.cause == tie.source
    and right.via is none
    and tie.column == right.column
    and tie.through == if left.is_key { none } else { some(left.column) }
  is_equal == tie.is_equal and not right.is_key and (names_its_target or names_its_neighbor)
}
