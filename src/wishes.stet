// What it means for rows to meet a description, apart from the order of their dates. The claims
// about the audit, the counts and the SQL all go by this.
import ./database { Cells, Rows }
import ./schema { Column, Condition, Reference, Schema, Table, Unique }

// Everything but uniqueness and conditions.
pub spec fn are_well_formed(schema: Schema, tables: [Rows]) -> Bool {
  tables.size == schema.tables.size
    and every index, table in schema.tables { table_is_well_formed(table, index, tables) }
}

pub spec fn table_is_well_formed(table: Table, index: Int, tables: [Rows]) -> Bool {
  0 <= index < tables.size
    and has_its_count(table, tables[index])
    and every at, column in table.columns {
      column_is_met(column, tables[index].columns[at], index, tables)
    }
}

pub spec fn are_met(schema: Schema, tables: [Rows]) -> Bool {
  are_well_formed(schema, tables) and every index in 0..tables.size {
    (every demand in schema.tables[index].uniques { never_repeats(tables[index], demand.columns) })
      and conditions_hold(schema.tables[index], index, tables)
  }
}

pub spec fn has_its_count(table: Table, rows: Rows) -> Bool {
  (if table.rows is some(wanted) { wanted.low <= rows.count <= wanted.high })
    and rows.columns.size == table.columns.size
    and every cells in rows.columns { cells.size == rows.count }
}

pub spec fn column_is_met(column: Column, cells: [Int?], table: Int, tables: [Rows]) -> Bool {
  (column.empty_percent is not none or every cell in cells { cell is not none })
    and (if value_count(column) is some(count) { are_below(cells, count) })
    and (if column.kind is :reference(reference) { refers_well(reference, cells, table, tables) })
}

// How many values a column's own range has. A cell says which of them it holds.
pub spec fn value_count(column: Column) -> Int? {
  match column.kind {
    :number(number) => number.range.high - number.range.low + 1
    :boolean => 2
    :choice(choices) => choices.size
    :pattern(pattern) => pattern.variety()
    :time(time) => (time.range.high - time.range.low) / time.precision.step + 1
    :serial | :words(_) | :reference(_) => none
  }
}

pub spec fn are_below(cells: [Int?], limit: Int) -> Bool {
  every cell in cells {
    if cell is some(value) { 0 <= value < limit }
  }
}

pub spec fn refers_well(reference: Reference, cells: [Int?], table: Int, tables: [Rows]) -> Bool {
  reference.target < tables.size
    and are_below(cells, tables[reference.target].count)
    and (if reference.target == table { point_back(cells) })
    and every target_row in 0..tables[reference.target].count {
      reference.uses.low <= uses(cells, target_row) <= reference.uses.high
    }
}

pub spec fn point_back(cells: [Int?]) -> Bool {
  every row, cell in cells {
    if cell is some(target_row) { target_row < row }
  }
}

pub spec fn uses(cells: [Int?], target_row: Int) -> Int {
  cells.count(cell => cell is some(value) and value == target_row)
}

pub spec fn cell_of(rows: Rows, column: Int, row: Int) -> Int? {
  if 0 <= column < rows.columns.size and 0 <= row < rows.columns[column].size {
    rows.columns[column][row]
  } else {
    none
  }
}

pub spec fn are_alike(rows: Rows, columns: [Size], first: Int, second: Int) -> Bool {
  every column in columns {
    cell_of(rows, column, first) is not none
      and cell_of(rows, column, first) == cell_of(rows, column, second)
  }
}

pub spec fn never_repeats(rows: Rows, columns: [Size]) -> Bool {
  every second in 0..rows.count {
    every first in 0..second { not are_alike(rows, columns, first, second) }
  }
}

pub spec fn cell_in(tables: [Rows], table: Int, column: Int, row: Int) -> Int? {
  if 0 <= table < tables.size { cell_of(tables[table], column, row) } else { none }
}

pub spec fn target_of(table: Table, column: Int) -> Int? {
  if 0 <= column < table.columns.size and table.columns[column].kind is :reference(reference) {
    Int(reference.target)
  } else {
    none
  }
}

// The row that the reference `via` points to, or else the one that `column` does in that row.
pub spec fn follow(
  table: Table,
  index: Int,
  tables: [Rows],
  via: Int,
  column: Size?,
  row: Int,
) -> Int? {
  owner = try cell_in(tables, index, via, row)
  at = column else return owner
  target = try target_of(table, via)
  cell_in(tables, target, at, owner)
}

// An empty reference has nothing to meet, and an empty side equals nothing.
pub spec fn holds(
  table: Table,
  index: Int,
  tables: [Rows],
  at: Int,
  condition: Condition,
  row: Int,
) -> Bool {
  if cell_in(tables, index, at, row) is none { return true }
  Condition { left, right, is_equal, .. } = condition
  left_row =
    follow(table, index, tables, at, if left.is_key { none } else { some(left.column) }, row)
  right_row = if right.via is some(via) {
    follow(table, index, tables, via, if right.is_key { none } else { some(right.column) }, row)
  } else if right.is_key {
    some(row)
  } else {
    cell_in(tables, index, right.column, row)
  }

  (left_row is not none and left_row == right_row) == is_equal
}

pub spec fn conditions_hold(table: Table, index: Int, tables: [Rows]) -> Bool {
  opaque
  0 <= index < tables.size and every at, column in table.columns {
    every condition in column.conditions {
      every row in 0..tables[index].count { holds(table, index, tables, at, condition, row) }
    }
  }
}
