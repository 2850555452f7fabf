import ./helpers { parse_complaint }
import ./schema { Kind, Number, Span }

fn column_complaint(line: Str) -> Text {
  parse_complaint("table t 1 row\n{line}").trim_prefix("f:2: ")
}

fn column(line: Str) -> Column { schema("table t 1 row\n{line}").tables[0].columns[0] }

test "a table has a count, columns and a key" {
  table = schema("table pets 12 rows\n  tame boolean\n  id key").tables[0]
  expect table.name == "pets" and table.rows == Span { low: 12, high: 12 } and table.key == 1
  expect table.columns.map(each => (each.line, each.kind)) == [(2, Kind.boolean), (3, :serial)]
}

test "numbers keep their decimal places" {
  expect column("n number -0.50 to 12.00").kind
    == :number(Number { range: Span { low: -50, high: 1200 }, places: 2 })
  expect column("n number 7").kind == :number(Number { range: Span { low: 7, high: 7 }, places: 0 })
}

test "an optional column has a share of empty rows" {
  expect column("n boolean").empty_percent is none
  expect column("n boolean optional").empty_percent == 20
  expect column("n boolean optional 5% empty").empty_percent == 5
}

test parse_complaint {
  ""                                    => "f:1: there are no tables"
  "id key"                              => "f:1: expected `table`, but found `id`"
  "table t 3 rows"                      => "f:1: t has no columns"
  "table t 3"                           => "f:1: expected `rows`, but found the end of the line"
  "table t 3 rows now"                  => "f:1: expected the end of the line, but found `now`"
  "table t 1000000001 rows"             => "f:1: expected a count from 0 to 1000000000, but found `1000000001`"
  "table t 1 row\na key\ntable T 1 row" => "f:3: there's already a table called T"
  "table t 1 row\na key\nA boolean"     => "f:3: t already has a column called A"
  "table t 1 row\na key\nb serial key"  => "f:3: t already has a key"
}

test column_complaint {
  "a key optional"                => "a key can't be optional"
  "a boolean optional 101% empty" => "a share has to be from 0% to 100%"
  "a number 5 to 1"               => "a range has to go from low to high"
  "a number 1.0 to 2"             => "expected a number of up to 18 digits, with 1 decimal, but found `2`"
  "a number 1000000000000000000"  => "expected a number of up to 18 digits, with 0 decimals, but found `1000000000000000000`"
  `a one_of "x", "x"`             => `"x" is listed twice`
  "a one_of x"                    => "expected text in double quotes, but found `x`"
}

const three_columns = "table t 1 row\na boolean\nb boolean\nc boolean\n"

fn uniques(lines: Str) -> List<List<Size>> {
  schema("{three_columns}{lines}").tables[0].uniques.map(demand => demand.columns)
}

test "a unique list that follows from another is dropped" {
  expect uniques("unique c, a\nunique a, b, c") == [[2, 0]]
  expect uniques("unique a, b\nunique b, c, a\nunique b") == [[1]]
}

fn list_complaint(lines: Str) -> Text { parse_complaint("{three_columns}{lines}") }

test list_complaint {
  "unique a, d"                     => "f:5: t has no column called d above this line"
  "unique a, a"                     => "f:5: a is listed twice"
  "unique a, b\nunique a, c"        => "f:6: a is in the unique list on line 5, and can't be in two"
  "d boolean optional\nunique a, d" => "f:6: d is optional, so it can't be in a unique list"
}

test "an unknown kind of column is refused with a list of the kinds" {
  expect column_complaint("a text").starts_with("expected a kind of column (key, serial, ref,")
  expect column_complaint("a text").ends_with("country, sentence), but found `text`")
}

test "other slips say what was expected" {
  expect column_complaint(`"a b" key`)
    == `expected a name made of ASCII letters, digits and _, but found "a b"`
  expect column_complaint(`a pattern "x\"`) == "a pattern can't end in a lone backslash"
  expect column_complaint("a date after , b") == "expected a column, but found a comma"
  expect column_complaint("a date after b by 2 weeks")
    == "expected seconds, minutes, hours or days, but found `weeks`"
}
