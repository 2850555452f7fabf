import ./helpers { empty_count, invented, values }

fn is_rising(keys: [Text]) -> Bool { keys.filter_map(key => key.to_int()).is_sorted() }

// Many customers are dealt fewer orders than they have addresses, so references have to move.
const description = """
  table customers 30 rows
    id       key
  table addresses 60 rows
    id       key
    customer ref customers 1 to 3 each
  table orders 70 rows
    id       key
    name     full_name
    first    first_name
    customer ref customers 1 or more each
    address  ref addresses 1 or more each where customer is customer
    like     ref orders where customer is not customer optional 50% empty
    before   ref orders optional
  table lines
    order    ref orders 2 to 3 each
  """

test "rows that were moved stay together by their first reference with a minimum" (seed: u64) {
  made = invented(description, seed)
  for path in ["addresses.customer", "orders.customer", "lines.order", "orders.id"] {
    expect is_rising(values(made, path))
  }

  expect empty_count(made, "orders.like") == 35
  firsts = values(made, "orders.first")
  for row, name in values(made, "orders.name") { expect name.starts_with(firsts[row]) }
}
