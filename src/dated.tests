// The audit checks that no date follows an empty one, before rows are returned.
import ./helpers { complaint, empty_count, invented, looked_up, values }

fn shop(shipments: Str, reference: Str, paid: Str = "optional 30% empty") -> Text {
  """
    table orders 100 rows
      id key
      paid_on date 2024-01-01 to 2024-12-31 {paid}
    table shipments {shipments} rows
      order_id ref orders {reference}
      sent_on date after order_id.paid_on by 1 to 3 days
    """
}

fn unpaid(description: Str, seed: u64) -> Int {
  made = invented(description, seed)
  paid = looked_up(made, "shipments.order_id", "orders.paid_on")
  for row, order in values(made, "shipments.order_id") {
    if order != "" { expect paid[row] != "" }
  }

  empty_count(made, "orders.paid_on")
}

test "only paid orders have shipments, and the rest stay unpaid" (seed: u64) {
  expect unpaid(shop("50", "unique"), seed) == 30
  expect unpaid(shop("500", ""), seed) == 30
}

test "the share of unpaid orders gives way only as far as needed" (seed: u64) {
  expect unpaid(shop("90", "unique"), seed) == 10
  expect unpaid(shop("151", "0 to 2 each"), seed) == 24
  expect unpaid(shop("5", "", "optional 100% empty"), seed) == 99
  expect unpaid(shop("150", each("1 or more each", "1 to 2 each optional")), seed) == 0
}

test "an optional reference is left empty before the share gives way" (seed: u64) {
  expect unpaid(shop("100", "unique optional 0% empty"), seed) == 30
}

test "a paid order has the optional dates that its payment follows" (seed: u64) {
  paid = """
    after placed_on optional 30% empty
    placed_on date 2024-01-01 to 2024-12-31 optional 20% empty
    """
  for (count, unplaced, expected) in [(50, 20, 30), (75, 20, 25), (90, 10, 10)] {
    made = invented(shop("{count}", "unique", paid), seed)
    expect empty_count(made, "orders.placed_on") == unplaced
    expect empty_count(made, "orders.paid_on") == expected
  }
}

test "an order that's paid has no parent that isn't" (seed: u64) {
  paid = "after parent.paid_on optional 30% empty\nparent ref orders optional"
  expect unpaid(shop("50", "unique", paid), seed) == 30
}

test "orders that no one date could serve are paid separately" (seed: u64) {
  refunds = """
    table refunds 40 rows
      order_id ref orders unique
      made_on date 2024-01-01 to 2024-01-31 after order_id.paid_on
    """
  december = shop("45", "unique").replace("date after", "date 2024-12-01 to 2024-12-31 after")
  expect unpaid("{december}\n{refunds}", seed) == 15
}

test "too few unique dates for the shipments aren't passed over" {
  description = shop("32", "unique", "unique optional").replace("2024-12-31", "2024-01-31")
  expect complaint(description).starts_with("f: no rows were found")
  expect complaint(description.replace("32 rows", "31 rows")) == "accepted"
}

test "a unique list takes just the paid orders that it needs" (seed: u64) {
  for (count, expected) in [(210, 30), (211, 29), (270, 10)] {
    description = shop("{count}", "")
    expect unpaid("{description}\nparcel number 1 to 3\nunique order_id, parcel", seed) == expected
  }

  limited = shop("150", "0 to 2 each")
  expect unpaid("{limited}\nparcel number 1 to 3\nunique order_id, parcel", seed) == 25
}

test "two tables that need paid orders share them" (seed: u64) {
  invoices = """
    table invoices 80 rows
      order_id ref orders unique
      made_on date after order_id.paid_on by 1 day
    """
  expect unpaid("{shop("90", "unique")}\n{invoices}", seed) == 10
}

test "two dates that a shipment follows are filled in the same orders" (seed: u64) {
  description = """
    table orders 100 rows
      id key
      paid_on date 2024-01-01 to 2024-12-31 optional 30% empty
      packed_on date 2024-01-01 to 2024-12-31 optional 50% empty
    table shipments 60 rows
      order_id ref orders unique
      sent_on date 2024-01-01 to 2024-12-31 after order_id.paid_on, order_id.packed_on
    """
  expect unpaid(description, seed) == 30
  expect empty_count(invented(description, seed), "orders.packed_on") == 40
}

test "pairs of rows that both need a date take as few as will do" (seed: u64) {
  description = """
    table players 10 rows
      id key
      signed date 2024-01-01 to 2024-06-30 optional 50% empty
    table games 49 rows
      home ref players
      away ref players
      day date 2024-01-01 to 2024-12-31 after home.signed, away.signed
      unique home, away
    """
  expect empty_count(invented(description, seed), "players.signed") == 3
}

test "an optional reference uses every paid order before it's left empty" (seed: u64) {
  expect empty_count(invented(shop("100", "unique optional 0% empty"), seed), "shipments.order_id")
    == 30
}

test "paid orders are all over their table, even when each has a shipment" (seed: u64) {
  paid = values(invented(shop("50", "unique", "optional 90% empty"), seed), "orders.paid_on")
  expect paid.chunks_by(day => day == "").size > 10
}

test "a range of counts gives way before the share does" (seed: u64) {
  expect unpaid(shop("50 to 100", "unique"), seed) == 30
  expect unpaid(shop("80 to 100", "unique"), seed) == 20

  made = invented(shop("90", "unique").replace("100 rows", "90 to 150 rows"), seed)
  expect empty_count(made, "orders.paid_on") == (made.tables[0].count * 30 + 50) / 100
}

test "a table with a unique list doesn't upset the choice of its target's count" (seed: u64) {
  description = """
    table customers 1 row
      id key
      joined date 2024-01-01 to 2024-01-31 optional 100% empty
    table orders 2 rows
      id key
      customer ref customers
      paid date 2024-01-01 to 2024-12-31 after customer.joined
    table lines 4 rows
      order ref orders
      customer ref customers
      gift boolean
      sent date after customer.joined by 1 day
      unique order, customer, gift
    """
  expect complaint(description, seed) == "accepted"
}

test "a unique date that every order has to have is a conflict of counts" {
  description = shop("100", "1 each", "unique optional").replace("2024-12-31", "2024-01-31")
  expect complaint(description) == """
    f: these counts can't all hold:
      f:1: orders has at least 100 rows
      f:3: orders.paid_on is unique, and has only 31 possible values (from 2024-01-01 to 2024-01-31, leaving room for any dates that follow) to draw on
      f:5: shipments.order_id refers to each row of orders at least 1 time
      f:6: shipments.sent_on comes after orders.paid_on by 1 day to 3 days
    """
}
