import ./helpers { complaint, filled_count, invented, values }

// The audit has seen that the rows of an accepted description meet their conditions and their
// dates.

fn shipments(paid: Str, uses: Str) -> Text {
  """
    table customers 40 rows
      id       key
    table orders 100 rows
      id       key
      customer ref customers
      paid     date 2024-01-01 to 2024-12-31 optional {paid} empty
    table shipments 50 rows
      customer ref customers {uses}
      order    ref orders where customer is customer
      sent     date after order.paid by 1 to 3 days
    """
}

fn paid_count(paid: Str, uses: Str, seed: u64) -> Int {
  filled_count(invented(shipments(paid, uses), seed), "orders.paid")
}

test "only a customer's own paid orders get shipments, and the share of those is kept" (seed: u64) {
  expect paid_count("70%", "", seed) == 30
  expect paid_count("50%", "1 or more each", seed) == 50
}

test "a share of empty dates gives way to the conditions" {
  expect 40 <= paid_count("100%", "1 or more each", 1) <= 55
}

test "references that move to make room for dates still agree" (seed: u64) {
  description = """
    table customers 100 rows
      id       key
      joined   date 2020-01-01 to 2024-12-31
    table addresses 100 rows
      id       key
      customer ref customers
    table welcome_gifts 60 rows
      customer ref customers
      address  ref addresses where customer is customer
      sent     date 2020-01-01 to 2020-03-31 after customer.joined
    table holiday_gifts 60 rows
      customer ref customers
      address  ref addresses where customer is customer
      sent     date 2024-12-01 to 2024-12-31 after customer.joined by 1 to 5 days
    """
  expect complaint(description, seed) == "accepted"
}

test "a unique date can follow another through a reference with a condition" (seed: u64) {
  description = """
    table stores 4 rows
      id       key
    table employees 20 rows
      id       key
      store    ref stores
      hired    date 2024-01-01 to 2024-06-30
    table shifts 100 rows
      store    ref stores 1 or more each
      employee ref employees where store is store
      day      date after employee.hired by 1 to 5 days
      unique employee, day
    """
  expect complaint(description, seed) == "accepted"
}

test "a reference that read a parent is mended when its date leaves the row none" (seed: u64) {
  description = """
    table posts 60 rows
      id     key
      parent ref posts optional
      quoted ref posts where id is parent optional 0% empty
      sent   date 2024-01-01 to 2024-01-03 after parent.sent
    """
  made = invented(description, seed)
  expect values(made, "posts.quoted") == values(made, "posts.parent")
}
