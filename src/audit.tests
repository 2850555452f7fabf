import ./date_order
import ./helpers { invented }

const description = """
  table teams 2 rows
    id   key
  table staff
    id   key
    team ref teams 2 each
    boss ref staff optional
    born date 2000-01-01 to 2000-01-09 optional 0% empty
    wed  date 2000-01-01 to 2000-01-10 after born optional 0% empty
  """

// The flaw that's found once the first row of staff has this cell in this column.
fn flaw_with(column: Size, cell: Int?) -> Text? {
  var made = invented(description)
  made.tables[1].columns[3][0] = 4
  made.tables[1].columns[4][0] = 8
  made.tables[1].columns[column][0] = cell
  flaw(made, date_order.orders(made.schema))
}

test flaw_with {
  0, 0    => none
  0, 1    => "staff repeats what line 4 says is unique"
  1, none => "staff.team is missing a value"
  1, 1    => "staff.team refers to the wrong rows"
  1, 2    => "staff.team refers to the wrong rows"
  2, 0    => "staff.boss refers to the wrong rows"
  3, none => "staff.wed isn't after staff.born"
  3, -1   => "staff.born is outside its range"
  4, 4    => "staff.wed isn't after staff.born"
  4, 5    => none
  4, 9    => none
  4, 10   => "staff.wed is outside its range"
}

fn flaw_with_rows(count: schema.Count, cell_count: Size) -> Text? {
  var made = invented("table t 2 to 3 rows\nflag boolean")
  made.tables[0] = Rows { count, columns: [List.filled(cell_count, some(0))] }
  flaw(made, [])
}

test flaw_with_rows {
  1, 1 => "t has the wrong number of rows"
  2, 2 => none
  3, 3 => none
  4, 4 => "t has the wrong number of rows"
  3, 2 => "t has the wrong number of rows"
}

// The flaw that's found in one pair of people, where only the first two are in teams.
fn pair_flaw(condition: Str, first: Int?, second: Int?) -> Text? {
  var made = invented("""
    table teams 2 rows
      id     key
    table people 3 rows
      id     key
      team   ref teams optional
    table pairs 1 row
      first  ref people optional
      second ref people where {condition} optional
    """)
  made.tables[1].columns[1] = [0, 1, none]
  made.tables[2].columns = [[first], [second]]
  flaw(made, [])
}

test pair_flaw {
  "team is first.team", 0, 0        => none
  "team is first.team", 0, 1        => "pairs.second isn't where team is first.team"
  "team is first.team", 2, 2        => "pairs.second isn't where team is first.team"
  "team is first.team", none, 0     => "pairs.second isn't where team is first.team"
  "team is first.team", 0, none     => none
  "team is not first.team", 0, 0    => "pairs.second isn't where team is not first.team"
  "team is not first.team", 0, 1    => none
  "team is not first.team", 2, 2    => none
  "team is not first.team", none, 0 => none
  "id is not first", 1, 1           => "pairs.second isn't where id is not first"
}
