// What follows about the counts of any rows that meet a description, however they were made.
import ./database { Rows }
import ./schema { Column, Count, Reference, Schema, Table, Unique }
import ./tied_counting
import ./wishes { are_below, cell_of, uses }

pub spec fn counts_of(tables: [Rows]) -> [Count] { tables.map(rows => rows.count) }

pub spec fn count_of(counts: [Count], table: Int) -> Int {
  claim result >= 0

  if 0 <= table < counts.size { counts[table] } else { 0 }
}

pub spec fn size_allows(table: Table, count: Int) -> Bool {
  if table.rows is some(wanted) { wanted.low <= count <= wanted.high }
}

// A reference to its own table never points to the last row, so it can't have a minimum.
pub spec fn reference_allows(column: Column, index: Int, counts: [Count]) -> Bool {
  :reference(reference) = column.kind else return true
  count = count_of(counts, index)
  targets = count_of(counts, reference.target)
  reference.uses.low * targets <= count
    and (if column.empty_percent is none { count <= reference.uses.high * targets })
    and (if reference.target == index and reference.uses.low > 0 { count == 0 })
}

// How many different cells a column can have, or none if there's no end to them.
pub spec fn supply(column: Column, counts: [Count]) -> Int? {
  if column.kind is :reference(reference) { return count_of(counts, reference.target) }
  wishes.value_count(column)
}

// How many different rows these columns can make, if each is required and can run out.
pub spec fn combinations(table: Table, positions: [Size], counts: [Count]) -> Int {
  claim result >= 0

  last = positions.last() else return 1
  combinations(table, positions[..positions.size - 1], counts) * supply_at(table, last, counts)
}

pub spec fn supply_at(table: Table, position: Int, counts: [Count]) -> Int {
  claim result >= 0

  if 0 <= position < table.columns.size {
    max(supply(table.columns[position], counts) else 0, 0)
  } else {
    0
  }
}

pub spec fn can_run_out(table: Table, position: Int) -> Bool {
  0 <= position < table.columns.size
    and table.columns[position].empty_percent is none
    and table.columns[position].kind is not :serial | :words(_)
}

pub spec fn unique_allows(table: Table, index: Int, demand: Unique, counts: [Count]) -> Bool {
  (if every position in demand.columns { can_run_out(table, position) } {
    count_of(counts, index) <= combinations(table, demand.columns, counts)
  })
    and (if demand.columns is [only]
        and only < table.columns.size
        and table.columns[only].kind is :reference(reference) {
          reference.uses.low <= 1 or count_of(counts, reference.target) == 0
        })
}

pub spec fn table_allows(table: Table, index: Int, counts: [Count]) -> Bool {
  size_allows(table, count_of(counts, index))
    and (every column in table.columns { reference_allows(column, index, counts) })
    and every demand in table.uniques { unique_allows(table, index, demand, counts) }
}

pub spec fn allows(schema: Schema, counts: [Count]) -> Bool {
  counts.size == schema.tables.size
    and (every index, table in schema.tables { table_allows(table, index, counts) })
    and every index, table in schema.tables {
      every demand in table.uniques { tied_counting.ties_allow(schema, index, demand, counts) }
    }
}

pub proof fn met_rows_are_allowed(schema: Schema, tables: [Rows]) {
  require wishes.are_met(schema, tables)
  claim allows(schema, counts_of(tables))

  prove every index, table in schema.tables {
    every demand in table.uniques {
      tied_counting.ties_allow(schema, index, demand, counts_of(tables))
    }
  } by {
    tied_counting.ties_are_allowed(schema, index, demand, tables)
  }

  prove every index, table in schema.tables { table_allows(table, index, counts_of(tables)) } by {
    prove every at, column in table.columns {
      reference_allows(column, index, counts_of(tables))
    } by {
      reference_is_allowed(column, tables[index].columns[at], index, tables)
    }

    prove every demand in table.uniques {
      unique_allows(table, index, demand, counts_of(tables))
    } by {
      unique_is_allowed(table, index, demand, tables)
    }
  }
}

proof fn reference_is_allowed(column: Column, cells: [Int?], index: Int, tables: [Rows]) {
  require 0 <= index < tables.size, cells.size == tables[index].count
  require wishes.column_is_met(column, cells, index, tables)
  claim reference_allows(column, index, counts_of(tables))

  if column.kind is :reference(reference) {
    targets = tables[reference.target].count
    uses_add_up(cells, targets, reference.uses.low, reference.uses.high)
  }
}

spec fn count_below(cells: [Int?], limit: Int) -> Int {
  cells.count(cell => cell is some(value) and 0 <= value < limit)
}

proof fn uses_add_up(cells: [Int?], targets: Int, low: Int, high: Int) {
  require targets >= 0, every target in 0..targets { low <= uses(cells, target) <= high }
  claim low * targets <= count_below(cells, targets) <= high * targets
  decreases targets

  if targets > 0 { uses_add_up(cells, targets - 1, low, high) }
}

proof fn unique_is_allowed(table: Table, index: Int, demand: Unique, tables: [Rows]) {
  require wishes.table_is_well_formed(table, index, tables)
  require wishes.never_repeats(tables[index], demand.columns)
  claim unique_allows(table, index, demand, counts_of(tables))

  rows = tables[index]
  counts = counts_of(tables)
  if every position in demand.columns { can_run_out(table, position) } {
    rows_fit_combinations(table, demand.columns, counts, rows)
  }

  // A unique reference can't use even the first row of its target twice.
  if demand.columns is [only] and only < table.columns.size { used_once(rows.columns[only], 0) }
}

proof fn used_once(cells: [Int?], target: Int) {
  require every second in 0..cells.size {
    every first in 0..second { cells[first] is none or cells[first] != cells[second] }
  }

  claim uses(cells, target) <= 1
}

pub spec fn is_supplied(
  table: Table,
  positions: [Size],
  counts: [Count],
  rows: Rows,
  row: Int,
) -> Bool {
  every position in positions {
    cell_of(rows, position, row) is some(value) and 0 <= value < supply_at(table, position, counts)
  }
}

// A row's cells, read as the digits of one number.
pub spec fn code(table: Table, positions: [Size], counts: [Count], rows: Rows, row: Int) -> Int {
  last = positions.last() else return 0
  code(table, positions[..positions.size - 1], counts, rows, row) * supply_at(table, last, counts)
    + (cell_of(rows, last, row) else 0)
}

pub proof fn codes_differ(
  table: Table,
  positions: [Size],
  counts: [Count],
  rows: Rows,
  first: Int,
  second: Int,
) {
  require is_supplied(table, positions, counts, rows, first),
    is_supplied(table, positions, counts, rows, second)
  claim 0 <= code(table, positions, counts, rows, first) < combinations(table, positions, counts)
  claim if code(table, positions, counts, rows, first)
      == code(table, positions, counts, rows, second) {
    wishes.are_alike(rows, positions, first, second)
  }

  if positions.size > 0 {
    codes_differ(table, positions[..positions.size - 1], counts, rows, first, second)
  }
}

proof fn rows_fit_combinations(table: Table, positions: [Size], counts: [Count], rows: Rows) {
  require wishes.never_repeats(rows, positions)
  require every row in 0..rows.count { is_supplied(table, positions, counts, rows, row) }
  claim rows.count <= combinations(table, positions, counts)

  prove every row in 0..rows.count {
    0 <= code(table, positions, counts, rows, row) < combinations(table, positions, counts)
  } by {
    codes_differ(table, positions, counts, rows, row, row)
  }

  prove every second in 0..rows.count {
    every first in 0..second {
      code(table, positions, counts, rows, first) != code(table, positions, counts, rows, second)
    }
  } by {
    codes_differ(table, positions, counts, rows, first, second)
  }

  pigeonhole_in_range(
    range_list(0, rows.count),
    row => code(table, positions, counts, rows, row),
    0,
    combinations(table, positions, counts),
  )
}
