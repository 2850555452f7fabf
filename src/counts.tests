import random { Rng }
import ./helpers { complaint, invented, mismatch }
import ./parse
import ./samples

fn counts(description: Str, seed: u64 = 1) -> List<Count> {
  invented(description, seed).tables.map(rows => rows.count)
}

test "the seed picks a count from a range" {
  picked = List.filled_by(40, seed => counts("table t 2 to 4 rows\nid key", u64(seed))[0])
  expect Set.of(picked).keys().sorted() == [2, 3, 4]
}

test "rows that require a row of an empty table are refused" {
  expect complaint("table a 0 rows\nid key\ntable b 1 to 5 rows\na ref a") == """
    f: these counts can't all hold:
      f:1: a has at most 0 rows
      f:3: b has at least 1 row
      f:4: b.a requires a row of a
    """
}

fn shop(orders: Str, lines: Str) -> Text {
  "table orders {orders}\nid key\ntable lines {lines}\norder ref orders 2 to 5 each"
}

test "a count that's left out follows from a reference" {
  expect counts(shop("100 rows", "")) == [100, 350]
}

test "a range narrows to what the other tables allow" (seed: u64) {
  expect 20 <= counts(shop("1 to 1000 rows", "100 rows"), seed)[0] <= 50
}

test "counts that only just fit are accepted" {
  expect counts(shop("100 rows", "200 rows")) == [100, 200]
  expect counts(shop("100 rows", "500 rows")) == [100, 500]
}

test "too few or too many rows are refused, with only the demands that conflict" {
  expect complaint(shop("100 rows", "199 rows")) == """
    f: these counts can't all hold:
      f:1: orders has at least 100 rows
      f:3: lines has at most 199 rows
      f:4: lines.order refers to each row of orders at least 2 times
    """
  expect complaint(shop("100 rows", "501 rows")) == """
    f: these counts can't all hold:
      f:1: orders has at most 100 rows
      f:3: lines has at least 501 rows
      f:4: lines.order refers to each row of orders at most 5 times, and is never empty
    """
}

test "the limit on every table is named when it's to blame" {
  expect complaint(shop("600000000 rows", "")) == """
    f: these counts can't all hold:
      f:1: orders has at least 600,000,000 rows
      f:3: lines has at most 1,000,000,000 rows, as every table does
      f:4: lines.order refers to each row of orders at least 2 times
    """
}

test "the limit on every table is named when only more rows than that would do" {
  expect complaint("""
    table a 100 rows
      id key
    table pairs
      x ref a 100000 each
      y ref a
      unique x, y
    """)
    .contains("f:3: pairs has at most 1,000,000,000 rows, as every table does")
}

test "the limit on every table is named when a demand caps the table above it" {
  expect complaint("""
    table a 0 to 3 rows
      id key
    table b
      id key
      a  ref a 100000 each
    table c 3 rows
      b  ref b 100000 or more each
    """)
    .ends_with("""
      f:6: c has at least 3 rows
        f:6: c has at most 1,000,000,000 rows, as every table does
        f:7: c.b refers to each row of b at least 100,000 times
        f:7: c.b requires a row of b
      """)
}

test "the limit on every table isn't named when more rows wouldn't help" {
  expect complaint("table a 1 row\nid key\ntable b 1 row\na ref a 0 each") == """
    f: these counts can't all hold:
      f:3: b has at least 1 row
      f:4: b.a refers to each row of a at most 0 times, and is never empty
    """
}

test "the limit on every table isn't named when two `each` contradict each other" {
  expect complaint("""
    table a 1 to 1000000 rows
      id key
    table b
      x ref a 30000 or more each
      y ref a 0 to 29999 each
    """)
    == """
      f: these counts can't all hold:
        f:1: a has at least 1 row
        f:4: b.x refers to each row of a at least 30,000 times
        f:5: b.y refers to each row of a at most 29,999 times, and is never empty
      """
}

// Each row of `a` needs `many` rows of the last table, and allows a hair fewer.
fn draw_near_miss(edit rng: Rng) -> Text {
  (first, second) =
    (10.pow(rng.below(5)) + rng.between(1, 9), 10.pow(rng.below(5)) + rng.between(1, 9))
  many = first * second
  a = "table a 1 to {rng.between(2, 1000)} rows\nid key"
  last = "table last 0 to 1000000000 rows\nx ref a {many} or more each"
  match rng.below(4) {
    0 => "{a}\n{last}\ny ref a 0 to {many - 1} each"
    1 => "{a}\ntable b\nid key\na ref a 0 to {first} each\ntable last\nx ref a {many + 1} or more each\nb ref b 0 to {second} each"
    2 => "{a}\ntable sizes {many - 1} rows\nid key\n{last}\nsize ref sizes\nunique x, size"
    else => "{a}\ntable items {many} rows\nid key\nowner ref a\n{last} where id is not item.owner\nitem ref items\nunique x, item"
  }
}

test "demands that conflict at any size are named without any limit on size" (seed: u64) {
  var rng = random.new(seed)
  description = draw_near_miss(edit rng)
  outcome = complaint(description)
  expect outcome.starts_with("f: these counts can't all hold")
  sizes = outcome.lines().filter(line => line.contains("has at most"))
  needless = sizes.filter(line => not line.contains("sizes has") and not line.contains("items has"))
  expect mismatch(description, needless.join("\n"), "") == none
}

// Whether any counts up to these caps meet the limits.
fn can_hold(named: [Limit], caps: [i128]) -> Bool {
  var most = copy caps
  loop {
    before = copy most
    for limit in named {
      var room = i128(limit.scale)
      for table in limit.per { room = min(room * most[table], i128(1) << 80) }
      if limit.table is some(table) and limit.factor > 0 {
        most[table] = min(most[table], room / limit.factor)
      } else if limit.factor > room {
        return false
      }
    }

    if most == before { return true }
  }
}

test "named counts conflict even in larger tables, unless the limit is named too" (seed: u64) {
  var rng = random.new(seed)
  for _ in 0..50 {
    var tables = samples.draw(edit rng, 3)
    for edit table in tables {
      for edit column in table.columns {
        :reference(samples.Reference { target, least, most, conditions: _ }) =
          column.kind else continue
        scale = [1, 1000, 100_000][rng.below(3)]
        column.kind = :reference(samples.Reference {
          target,
          least: least * scale,
          most: most.map(n => n * scale),
        })
      }
    }

    schema = parse.schema(samples.describe(tables))
    _ = limits.solve(demands(schema), tables.size, [], (_, low, _) => low) catch conflict {
      message = explain(schema, conflict.limits).message("f")
      caps = tables.map(table => {
        is_named = message.contains("{table.name} has at most 1,000,000,000 rows")
        i128(if is_named { max_rows } else { max_rows * 1000 })
      })

      expect mismatch(message, can_hold(conflict.limits, caps), false) == none
      continue
    }
  }
}

test "not every row of a table can be referred to by a later one" {
  expect complaint("table a 3 rows\nid key\nboss ref a 1 or more each optional") == """
    f: these counts can't all hold:
      f:1: a has at least 3 rows
      f:3: a.boss refers to each row of a at least 1 time, but only to earlier rows, so never to the last
    """
}

test "something has to say how large a table is" {
  reference = each("ref a 1 or more each", "ref a 2 each optional")
  expect complaint("table a 1 row\nid key\ntable b\na {reference}")
    .starts_with("f:3: nothing says how large b is")
}

test "a unique column with too few values is refused" {
  expect complaint("table t 11 rows\nn number 1 to 10 key") == """
    f: these counts can't all hold:
      f:1: t has at least 11 rows
      f:2: t.n is unique, and has only 10 possible values to draw on
    """
}

test "a unique date is refused with the range that date order leaves it" {
  range = "date 2024-01-01 to 2024-01-03"
  expect complaint("table t 3 rows\na {range} unique\nb {range} after a")
    .contains("2 possible values (from 2024-01-01 to 2024-01-02, leaving room for any dates")
}

test "the dates that leave a unique date too few values are named, and no others" {
  expect complaint("""
    table days 3 rows
      day     date 2024-01-01 to 2024-01-03 key
      closed  date after day by 1 day
    table orders
      placed  ref days 1 to 2 each
      shipped date 2024-01-01 to 2024-01-03 after placed.day
    """)
    == """
      f: these counts can't all hold:
        f:1: days has at least 3 rows
        f:2: days.day is unique, and has only 2 possible values (from 2024-01-01 to 2024-01-02, leaving room for any dates that follow) to draw on
        f:5: orders.placed refers to each row of days at least 1 time
        f:6: orders.shipped is from 2024-01-01 to 2024-01-03
        f:6: orders.shipped comes after days.day
      """
}

test "a unique reference can't be used twice" {
  expect complaint("table a 1 row\nid key\ntable b 5 rows\na ref a 2 each unique optional") == """
    f: these counts can't all hold:
      f:1: a has at least 1 row
      f:4: b.a is unique, but refers to each row of a at least 2 times
    """
}

test "an order can't have more different products than there are" {
  expect complaint("""
    table products 3 rows
      id key
    table orders 10 rows
      id key
    table lines
      order   ref orders 4 to 6 each
      product ref products
      unique order, product
    """)
    == """
      f: these counts can't all hold:
        f:1: products has at most 3 rows
        f:3: orders has at least 10 rows
        f:6: lines.order refers to each row of orders at least 4 times
        f:8: lines.order with lines.product is unique, and has only the rows of orders times the rows of products to draw on
      """
}

type Tiny = Int where 0 <= it <= 3

// Tries every set of pairs of a left row and a right row.
fn can_pair(
  lefts: Int,
  rights: Int,
  count: Int,
  per_left: (Int, Int),
  per_right: (Int, Int),
) -> Bool {
  for code in 0..1 << (lefts * rights) {
    chosen = List.filled_by(lefts * rights, at => at).filter(at => ((code >> at) & 1) == 1)
    left_uses = List.filled_by(lefts, left => chosen.count(at => at / rights == left))
    right_uses = List.filled_by(rights, right => chosen.count(at => at % rights == right))
    if chosen.size == count
        and left_uses.all(n => per_left.0 <= n <= per_left.1)
        and right_uses.all(n => per_right.0 <= n <= per_right.1) {
      return true
    }
  }

  false
}

test "a table of pairs is refused just when no set of pairs would do" (
  sizes: (Tiny, Tiny),
  left: (Tiny, Tiny),
  right: (Tiny, Tiny),
) {
  per_left = (min(left.0, left.1), max(left.0, left.1))
  per_right = (min(right.0, right.1), max(right.0, right.1))
  for count in 0..=10 {
    outcome = complaint("""
      table a {sizes.0} rows
        id key
      table b {sizes.1} rows
        id key
      table pairs {count} rows
        a ref a {per_left.0} to {per_left.1} each
        b ref b {per_right.0} to {per_right.1} each
        unique a, b
      """)
    expect (outcome == "accepted") == can_pair(sizes.0, sizes.1, count, per_left, per_right)
  }
}
