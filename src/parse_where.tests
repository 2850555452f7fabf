import ./helpers { parse_complaint }
import ./parse

// The column that's tried is on line 13.
fn bank(column: Str) -> Text {
  """
    table owners 2 rows
      id      key
    table profiles 2 rows
      owner   ref owners key
    table accounts 4 rows
      id      key
      owner   ref owners
      payer   ref owners optional
      amount  number 1 to 9
    table transfers 4 rows
      id      key
      from    ref accounts
      {column}
      spare   ref accounts optional
      profile ref profiles
    """
}

fn conditions(column: Str) -> List<Condition> {
  parse.schema(bank(column)).tables[3].columns[2].conditions
}

test "conditions come after any `each`, and before the other words" {
  line = "to ref accounts 1 each where owner is from.owner and id is not from unique optional"
  expect conditions(line) == [
    Condition {
      left: Side { column: 1, is_key: false },
      right: Side { via: 1, column: 1, is_key: false },
      is_equal: true,
      text: "owner is from.owner",
    },
    Condition {
      left: Side { column: 0, is_key: true },
      right: Side { column: 1, is_key: false },
      is_equal: false,
      text: "id is not from",
    },
  ]
}

test "a key that's a reference holds the keys of two tables" {
  expect conditions("to ref profiles where owner is profile")[0].left.is_key
  expect not conditions("to ref profiles where owner is from.owner")[0].left.is_key
}

test "the key of a reference's row is the reference itself" {
  expect conditions("to ref accounts where id is from.id")[0].right
    == conditions("to ref accounts where id is from")[0].right
}

fn mistake(rest: Str) -> Text { parse_complaint(bank("to ref accounts {rest}")) }

test mistake {
  "where"                       => "f:13: expected a name made of ASCII letters, digits and _, but found the end of the line"
  "where id from"               => "f:13: expected `is`, but found `from`"
  "where from.id is from"       => "f:13: expected a name made of ASCII letters, digits and _, but found `from.id`"
  "where id is from.owner.id"   => "f:13: expected a name made of ASCII letters, digits and _, but found `from.owner.id`"
  "unique where id is from"     => "f:13: expected `key`, `unique`, `optional` or the end of the line, but found `where`"
  "where nope is from"          => "f:13: accounts has no column called nope"
  "where id is nope"            => "f:13: transfers has no column called nope"
  "where id is from.nope"       => "f:13: accounts has no column called nope"
  "where id is id.id"           => "f:13: transfers has no reference called id"
  "where owner is from"         => "f:13: accounts.owner and transfers.from don't hold keys of one table"
  "where id is id"              => "f:13: accounts.id and transfers.id don't hold keys of one table"
  "where owner is profile"      => "f:13: accounts.owner and transfers.profile don't hold keys of one table"
  "where amount is from.amount" => "f:13: accounts.amount and accounts.amount don't hold keys of one table"
  "where id is spare"           => "f:13: to has to be optional, since spare could be empty"
  "where owner is spare.owner"  => "f:13: to has to be optional, since spare.owner could be empty"
  "where owner is from.payer"   => "f:13: to has to be optional, since from.payer could be empty"
  "where id is spare optional"  => "accepted"
  "where id is not spare"       => "accepted"
  "where payer is from.owner"   => "accepted"
  "where id is not to"          => "f:13: the conditions of transfers.to depend on transfers.to itself"
  "where owner is to.owner"     => "f:13: the conditions of transfers.to depend on transfers.to itself"
}

test "only a reference has conditions" {
  expect parse_complaint(bank("to boolean where id is from")).ends_with("but found `where`")
}

test "a condition can't depend on its own reference in another row" {
  expect parse_complaint("table t 2 rows\nid key\nup ref t where up is not id optional")
    == "f:3: the conditions of t.up depend on t.up itself"
}

test "a condition can't depend on its own reference through other conditions" {
  expect parse_complaint("""
    table teams 2 rows
      id   key
      lead ref staff where team is id optional
    table staff 9 rows
      id   key
      team ref teams where lead is not id
    """)
    == "f:3: the conditions of teams.lead depend on teams.lead itself, through those of staff.team"
}
