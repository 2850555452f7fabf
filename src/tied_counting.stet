// What follows about the count of any rows whose unique list has columns that conditions tie.
import ./counting { can_run_out, code, combinations, count_of, counts_of, is_supplied }
import ./database { Rows }
import ./schema { Count, Schema, Table, Unique }
import ./ties { Tie, are_in_order, is_covered }
import ./wishes { cell_in, follow }

// How many different cells the tied columns can have, once the free ones are known.
pub spec fn choices(tied: [Tie], counts: [Count]) -> Int {
  claim result >= 0

  last = tied.last() else return 1
  choices(tied[..tied.size - 1], counts) * radix(last, counts)
}

pub spec fn radix(tie: Tie, counts: [Count]) -> Int {
  if tie.is_equal { 1 } else { max(count_of(counts, tie.target) - 1, 0) }
}

pub spec fn split_allows(
  table: Table,
  index: Int,
  free: [Size],
  tied: [Tie],
  counts: [Count],
) -> Bool {
  if every position in free { can_run_out(table, position) } {
    count_of(counts, index) <= combinations(table, free, counts) * choices(tied, counts)
  }
}

pub spec fn ties_allow(schema: Schema, index: Size, demand: Unique, counts: [Count]) -> Bool {
  opaque
  index < schema.tables.size and every free: [Size], tied: [Tie] {
    if ties.is_split(schema, index, demand.columns, free, tied) {
      split_allows(schema.tables[index], index, free, tied, counts)
    }
  }
}

pub proof fn ties_are_allowed(schema: Schema, index: Size, demand: Unique, tables: [Rows]) {
  require wishes.are_met(schema, tables), index < tables.size
  require wishes.never_repeats(tables[index], demand.columns)
  claim ties_allow(schema, index, demand, counts_of(tables))

  prove every free: [Size], tied: [Tie] {
    if ties.is_split(schema, index, demand.columns, free, tied) {
      split_allows(schema.tables[index], index, free, tied, counts_of(tables))
    }
  } by {
    if ties.is_split(schema, index, demand.columns, free, tied)
        and every position in free { can_run_out(schema.tables[index], position) } {
      rows_fit_choices(schema, index, demand.columns, free, tied, tables)
    }
  }
}

// What a tie says of one row.
spec fn is_obeyed(table: Table, index: Int, tables: [Rows], tie: Tie, row: Int) -> Bool {
  size = count_of(counts_of(tables), tie.target)
  cell_in(tables, index, tie.column, row) is some(own)
    and follow(table, index, tables, tie.source, tie.through, row) is some(other)
    and if tie.is_equal {
      own == other
    } else {
      own != other and 0 <= own < size and 0 <= other < size
    }
}

proof fn tie_is_obeyed(schema: Schema, index: Size, tables: [Rows], tie: Tie, row: Int) {
  require wishes.are_well_formed(schema, tables), index < tables.size
  require wishes.conditions_hold(schema.tables[index], index, tables)
  require ties.is_binding(schema, index, tie), 0 <= row < tables[index].count
  claim is_obeyed(schema.tables[index], index, tables, tie, row)
}

// Which of the values that a tie leaves its column this row has.
spec fn digit(table: Table, index: Int, tables: [Rows], tie: Tie, row: Int) -> Int {
  own = cell_in(tables, index, tie.column, row) else 0
  other = follow(table, index, tables, tie.source, tie.through, row) else 0
  if tie.is_equal { 0 } else if own > other { own - 1 } else { own }
}

spec fn tied_code(
  table: Table,
  index: Size,
  tables: [Rows],
  free: [Size],
  tied: [Tie],
  row: Int,
) -> Int {
  if index >= tables.size { return 0 }
  last = tied.last() else return code(table, free, counts_of(tables), tables[index], row)
  tied_code(table, index, tables, free, tied[..tied.size - 1], row) * radix(last, counts_of(tables))
    + digit(table, index, tables, last, row)
}

spec fn is_shared(tables: [Rows], index: Int, column: Size, first: Int, second: Int) -> Bool {
  cell_in(tables, index, column, first) is not none
    and cell_in(tables, index, column, first) == cell_in(tables, index, column, second)
}

proof fn one_more_digit(first: Int, second: Int, limit: Int, radix: Int, mine: Int, theirs: Int) {
  require 0 <= first < limit, 0 <= mine < radix, 0 <= theirs < radix
  claim 0 <= first * radix + mine < limit * radix
  claim if first * radix + mine == second * radix + theirs { first == second and mine == theirs }
}

proof fn tied_codes_differ(
  schema: Schema,
  index: Size,
  tables: [Rows],
  free: [Size],
  tied: [Tie],
  first: Int,
  second: Int,
) {
  require wishes.are_well_formed(schema, tables), index < tables.size
  require wishes.conditions_hold(schema.tables[index], index, tables)
  require are_in_order(schema, index, free, tied)
  require 0 <= first < tables[index].count, 0 <= second < tables[index].count
  require is_supplied(schema.tables[index], free, counts_of(tables), tables[index], first),
    is_supplied(schema.tables[index], free, counts_of(tables), tables[index], second)
  claim 0
    <= tied_code(schema.tables[index], index, tables, free, tied, first)
    < combinations(schema.tables[index], free, counts_of(tables)) * choices(tied, counts_of(tables))
  claim if tied_code(schema.tables[index], index, tables, free, tied, first)
      == tied_code(schema.tables[index], index, tables, free, tied, second) {
    every column: Size {
      if is_covered(free, tied, column) { is_shared(tables, index, column, first, second) }
    }
  }

  table = schema.tables[index]
  counts = counts_of(tables)
  if tied.last() is some(last) {
    before = tied[..tied.size - 1]
    tied_codes_differ(schema, index, tables, free, before, first, second)
    tie_is_obeyed(schema, index, tables, last, first)
    tie_is_obeyed(schema, index, tables, last, second)
    one_more_digit(
      tied_code(table, index, tables, free, before, first),
      tied_code(table, index, tables, free, before, second),
      combinations(table, free, counts) * choices(before, counts),
      radix(last, counts),
      digit(table, index, tables, last, first),
      digit(table, index, tables, last, second),
    )
  } else {
    counting.codes_differ(table, free, counts, tables[index], first, second)
  }
}

proof fn rows_fit_choices(
  schema: Schema,
  index: Size,
  list: [Size],
  free: [Size],
  tied: [Tie],
  tables: [Rows],
) {
  require wishes.are_well_formed(schema, tables), index < tables.size
  require wishes.conditions_hold(schema.tables[index], index, tables)
  require wishes.never_repeats(tables[index], list), ties.is_split(schema, index, list, free, tied)
  require every position in free { can_run_out(schema.tables[index], position) }
  claim tables[index].count
    <= combinations(schema.tables[index], free, counts_of(tables))
      * choices(tied, counts_of(tables))

  table = schema.tables[index]
  rows = tables[index]
  limit = combinations(table, free, counts_of(tables)) * choices(tied, counts_of(tables))
  prove every row in 0..rows.count {
    0 <= tied_code(table, index, tables, free, tied, row) < limit
  } by {
    tied_codes_differ(schema, index, tables, free, tied, row, row)
  }

  prove every second in 0..rows.count {
    every first in 0..second {
      tied_code(table, index, tables, free, tied, first)
        != tied_code(table, index, tables, free, tied, second)
    }
  } by {
    tied_codes_differ(schema, index, tables, free, tied, first, second)
  }

  pigeonhole_in_range(
    range_list(0, rows.count),
    row => tied_code(table, index, tables, free, tied, row),
    0,
    limit,
  )
}
