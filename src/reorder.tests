import ./helpers { distinct, invented, values }

const shop = """
  table customers 10 rows
    id     key
    joined date 2024-01-01 to 2024-01-05
  table orders 60 rows
    customer ref customers
    shipped  date after paid by 1 to 2 days optional 0% empty
    paid     timestamp 2024-01-01 to 2024-01-03 after customer.joined optional
  """

test "shipping is after payment, which is after joining" (seed: u64) {
  made = invented(shop, seed)
  (joined, paid) = (values(made, "customers.joined"), values(made, "orders.paid"))
  shipped = values(made, "orders.shipped")
  for row, customer in values(made, "orders.customer") {
    expect (paid[row] == "") == (shipped[row] == "")
    if paid[row] == "" { continue }
    expect shipped[row] > paid[row]
    expect paid[row] > "{joined[(customer.to_int() else panic("that's a key")) - 1]} 00:00:00"
  }
}

test "dates that only just fit are found" (seed: u64) {
  range = "date 2024-01-01 to 2024-01-03"
  made = invented("table t 9 rows\na {range}\nb {range} after a\nc {range} after a, b", seed)
  expect distinct(values(made, "t.b")) == ["2024-01-02"]
  expect distinct(values(made, "t.c")) == ["2024-01-03"]
}

test "a reply comes after its parent, and has none if there's no room" (seed: u64) {
  description = """
    table posts 50 rows
      id     key
      parent ref posts optional 0% empty
      day    date 2024-01-01 to 2024-01-03 after parent.day
    """
  made = invented(description, seed)
  (parents, days) = (values(made, "posts.parent"), values(made, "posts.day"))
  expect parents.any(parent => parent != "")
  for row, parent in parents {
    if parent.to_int() is some(id) { expect days[row] > days[id - 1] }
  }
}
