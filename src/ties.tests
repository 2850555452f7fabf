import ./counts
import ./helpers { complaint }
import ./parse
import ./references

fn follows(users: Str, rows: Int) -> Text {
  """
    table users {users} rows
      id key
    table follows {rows} rows
      follower_id ref users
      followed_id ref users where id is not follower_id
      unique follower_id, followed_id
    """
}

test "too many pairs of different people are refused, with the condition named" {
  rows = each(13, 17)
  expect complaint(follows("4", rows)) == """
    f: these counts can't all hold:
      f:1: users has at most 4 rows
      f:3: follows has at least {rows} rows
      f:5: follows.followed_id refers to users where id is not follower_id
      f:6: follows.follower_id with follows.followed_id is unique, and has only the rows of users times all but one of the rows of users to draw on
    """
}

test "a range of counts leaves enough pairs" (seed: u64) {
  schema = parse.schema(follows("1 to 5", 13))
  expect counts.choose(schema, references.plan(schema), seed, Map()) == [5, 13]
}

fn shop(rows: Int, columns: Str, owner: Str = "") -> Text {
  """
    table customers 4 rows
      id key
    table addresses 7 rows
      id key
      customer ref customers {owner}
    table uses {rows} rows
    {columns}
    """
}

test "a customer and their own address make only as many rows as there are addresses" {
  columns = "customer ref customers\naddress ref addresses where customer is customer"
  expect complaint(shop(8, "{columns}\nunique customer, address")) == """
    f: these counts can't all hold:
      f:3: addresses has at most 7 rows
      f:6: uses has at least 8 rows
      f:8: uses.address refers to addresses where customer is customer
      f:9: uses.customer with uses.address is unique, and has only the rows of addresses to draw on
    """
}

// The most rows that the counts allow a unique list of these columns, which are called a, b and c.
fn most_rows(kinds: List<Text>, owner: Str = "") -> Int {
  names = ["a", "b", "c"][..kinds.size]
  columns = List.filled_by(kinds.size, at => "{names[at]} {kinds[at]}\n").join("")
  list = "{columns}unique {names.join(", ")}"
  1000.partition_point(rows => counts.are_possible(parse.schema(shop(rows, list, owner)))) - 1
}

test most_rows {
  ["ref customers", "ref customers where id is not a"]                                    => 12
  ["ref customers", "ref customers where id is a"]                                        => 4
  ["ref customers", "ref customers where id is not a", "boolean"]                         => 24
  ["ref customers", "ref customers where id is not a", "ref customers where id is not a"] => 36
  ["ref customers", "ref addresses where customer is a", "boolean"]                       => 14
  ["ref addresses", "ref customers where id is a.customer"]                               => 7
  ["ref customers", "ref addresses where customer is not a"]                              => 21
  ["ref addresses", "ref customers where id is not a.customer"]                           => 21
  ["ref addresses", "ref addresses where customer is a.customer"]                         => 49
}

test "a side that could be empty rules out no combination" {
  expect most_rows(["ref customers", "ref addresses where customer is not a"], "optional") == 28
}

test "a conflict is explained though a count could fall by one at a time" {
  expect complaint("""
    table users 5 rows
      id key
    table posts 1 row
      id key
      author ref users
    table likes 0 to 1000000000 rows
      user ref users 1 or more each
      post ref posts where author is not user
      unique user, post
    """)
    .contains("f:8: likes.post refers to posts where author is not user")
}
