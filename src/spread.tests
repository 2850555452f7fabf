// A handful of rows never drags the dates of all the others with it.
import ./helpers { invented, values }

fn least_in_a_year(days: [Text]) -> Int {
  List.filled_by(5, at => days.count(day => day.starts_with("{2020 + at}"))).min() else 0
}

test "customers who get no gift join in any year" (seed: u64) {
  description = """
    table customers 1000 rows
      id key
      joined_on date 2020-01-01 to 2024-12-31
    table gifts 5 rows
      customer_id ref customers
      sent_on date 2024-12-01 to 2024-12-31 after customer_id.joined_on by 1 to 5 days
    """
  expect least_in_a_year(values(invented(description, seed), "customers.joined_on")) >= 100
}

test "orders that aren't recalled are paid in any year" (seed: u64) {
  description = """
    table orders 1000 rows
      id key
      paid_on date 2020-01-01 to 2024-12-31
      recalled_on date 2020-01-01 to 2020-03-31 after paid_on optional 98% empty
    """
  made = invented(description, seed)
  expect least_in_a_year(values(made, "orders.paid_on")) >= 100
  expect values(made, "orders.recalled_on").count(day => day != "") == 20
}
