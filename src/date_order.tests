import ./helpers { complaint }
import ./parse

fn ranges(columns: Str) -> List<Text> {
  schema = parse.schema("table t 1 row\n{columns}")
  narrowed = narrow(schema, orders(schema))
  schema.time_places().map(place => narrowed.time(place).range_text())
}

test "each range leaves room for the dates before and after it" {
  expect ranges("""
    c date 2024-01-01 to 2024-01-31 after b
    b date after a by 2 to 5 days
    a date 2024-01-10 to 2024-12-31
    """)
    == [
      "from 2024-01-13 to 2024-01-31",
      "from 2024-01-12 to 2024-01-30",
      "from 2024-01-10 to 2024-01-28",
    ]
}

test "dates that can't fit are refused, with only the demands that conflict" {
  expect complaint("""
    table t 1 row
      placed  date 2024-03-01 to 2024-03-31
      noted   date after placed by 1 day
      shipped date 2024-03-01 to 2024-03-07 after placed by 7 to 9 days
    """)
    == """
      f: these dates can't all hold:
        f:2: t.placed is from 2024-03-01 to 2024-03-31
        f:4: t.shipped is from 2024-03-01 to 2024-03-07
        f:4: t.shipped comes after t.placed by 7 days to 9 days
      """
}

test "dates can't each come after the other" {
  expect complaint("table t 1 row\na date 2024-01-01 after b\nb date 2024-01-01 after a") == """
    f: these dates can't all hold:
      f:2: t.a comes after t.b
      f:3: t.b comes after t.a
    """
}

test "a circle through a reference isn't called impossible" {
  expect complaint("""
    table shifts 5 rows
      id    key
      prior ref shifts optional
      start date 2024-01-01 to 2024-12-31 after prior.end
      end   date after start by 1 day
    """)
    == """
      f: dates that follow each other in a circle of references aren't supported:
        f:4: shifts.start comes after shifts.end
        f:5: shifts.end comes after shifts.start by 1 day
      """
}

fn mistake(column: Str) -> Text {
  complaint("table t 1 row\na date 2024-01-01 optional\nb {column}").trim_prefix("f:3: ")
}

test mistake {
  "date after c by 1 day"                  => "t has no date or timestamp called c"
  "date after a.a by 1 day"                => "t has no reference called a"
  "date after a by 1 day"                  => "b has to be optional, since it can't follow an empty a"
  "date after a optional"                  => "give this column a range of dates, or say how long after, as in `by 1 to 5 days`"
  "date after a by 0 to 1 day"             => "`after` means strictly later, so a gap can't start at 0"
  "date after a by 30 hours"               => "a date's gap has to be in whole days"
  "date after a, a by 1 day"               => "`by` can only follow one column"
  "timestamp after a by 2 days to 3 hours" => "a range has to go from low to high"
}

test "a gap can't lead past the end of the calendar" {
  expect mistake("date after a by 1000000000 days optional").contains("to 9999-12-31")
}

test "a column that follows only itself needs a range" {
  expect complaint("table t 1 row\nid key\nup ref t optional\nday date after up.day by 1 day")
    == "f:4: day needs a range, for the rows that follow no other"
}
