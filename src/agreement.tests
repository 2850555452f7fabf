import ./helpers { complaint, distinct, invented, values }

// For each row, a column of the row that a serial key leads to. It's "" if the reference is empty.
fn through(made: Database, reference: Str, column: Str) -> List<Text> {
  found = values(made, column)
  values(made, reference).map(key => if key.to_int() is some(id) { found[id - 1] } else { "" })
}

const shop = """
  table customers 1000 rows
    id key
    joined_on date 2020-01-01 to 2024-12-31
  table addresses 2000 rows
    id key
    customer_id ref customers 1 to 3 each
    street street
  table orders 5000 rows
    id key
    customer_id ref customers
    address_id ref addresses where customer_id is customer_id
    placed_at timestamp 2020-01-01 to 2025-06-30 after customer_id.joined_on
  """

test "orders go to their own customer's address, and spread over the customers" {
  made = invented(shop, u64(each(1..=3)))
  customers = values(made, "orders.customer_id")
  expect through(made, "orders.address_id", "addresses.customer_id") == customers
  expect distinct(customers).size >= 900
  expect distinct(values(made, "orders.address_id")).size >= 1700
}

test "each account sends to the other of its owner" (seed: u64) {
  description = """
    table owners 50 rows
      id key
    table accounts 100 rows
      id key
      owner_id ref owners 2 each
    table transfers 100 rows
      from_id ref accounts unique
      to_id ref accounts where owner_id is from_id.owner_id and id is not from_id unique
    """
  made = invented(description, seed)
  owners = through(made, "transfers.from_id", "accounts.owner_id")
  expect through(made, "transfers.to_id", "accounts.owner_id") == owners
  senders = values(made, "transfers.from_id")
  for row, receiver in values(made, "transfers.to_id") { expect receiver != senders[row] }
}

test "a search that gives up names the conditions, and doesn't call them impossible" {
  expect complaint("table a 1 row\nid key\ntable b 2 rows\nx ref a\ny ref a where id is not x")
    == """
      f: no rows were found that meet all of these, though there may be some:
        f:1: a has at least 1 row
        f:1: a has at most 1 row
        f:3: b has at least 2 rows
        f:3: b has at most 2 rows
        f:5: b.y refers to a where id is not x
        f:5: b.y requires a row of a
      """
}
