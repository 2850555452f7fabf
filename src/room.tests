// In these descriptions, some rows can't leave room for the dates that follow. The audit checks
// every demand before rows are returned.
import ./helpers { complaint, distinct, filled_count, invented, looked_up, values }

fn gifts(customers: Str, count: Int, uses: Str = "") -> Text {
  """
    table customers {customers} rows
      id       key
      joined   date 2020-01-01 to 2024-12-31
    table welcome_gifts {count} rows
      customer ref customers {uses}
      sent     date 2020-01-01 to 2020-03-31 after customer.joined
    table holiday_gifts 5 rows
      customer ref customers {uses}
      sent     date 2024-12-01 to 2024-12-31 after customer.joined by 1 to 5 days
    """
}

test "gifts that no one customer could get go to different customers" (seed: u64) {
  made = invented(gifts(each("2", "1 to 3", "200"), each(5, 300)), seed)
  for (table, first, last) in [
    ("welcome", "2020-01-01", "2020-03-30"),
    ("holiday", "2024-11-26", "2024-12-30"),
  ] {
    for joined in looked_up(made, "{table}_gifts.customer", "customers.joined") {
      expect first <= joined <= last
    }
  }
}

test "customers without a gift still join in any year" {
  joined = values(invented(gifts("200", 5)), "customers.joined")
  expect distinct(joined.map(day => "{day[..4]}")).size == 5
}

test "gifts are packed when the customers only just suffice" (seed: u64) {
  expect complaint(gifts("21", 100, "0 to 5 each"), seed) == "accepted"
}

fn deliveries(count: Str, last_day: Str, uses: Str = "") -> Text {
  """
    table days 366 rows
      day       date 2024-01-01 to 2024-12-31 key
    table deliveries {count} rows
      ordered   ref days {uses}
      delivered date 2024-01-01 to {last_day} after ordered.day
    """
}

test "a day that nothing can follow is in its table, but isn't referred to" (seed: u64) {
  made =
    invented(each(deliveries("10", "2024-12-31"), deliveries("365", "2024-12-31", "unique")), seed)
  expect distinct(values(made, "days.day")).size == 366
  delivered = values(made, "deliveries.delivered")
  for row, ordered in values(made, "deliveries.ordered") { expect ordered < delivered[row] }
}

test "500 bookings fit into the 7 days that can be used, with 100 rooms" (seed: u64) {
  set_time_limit(120s)
  description = """
    table days 366 rows
      day  date 2024-01-01 to 2024-12-31 key
    table rooms 100 rows
      id   key
    table bookings 500 rows
      day  ref days
      room ref rooms
      paid date 2024-01-01 to 2024-01-08 after day.day
      unique day, room
    """
  expect complaint(description, seed) == "accepted"
}

test "unique pairs are found when a date follows both of their references" (seed: u64) {
  description = """
    table students 100 rows
      id      key
      joined  date 2020-01-01 to 2024-12-31
    table courses 10 rows
      id      key
      opened  date 2020-01-01 to 2024-12-31
    table enrollments 300 rows
      student ref students
      course  ref courses
      made    date 2020-01-01 to 2020-06-30 after student.joined, course.opened
      unique student, course
    table gifts 500 rows
      student ref students
      sent    date 2024-12-01 to 2024-12-31 after student.joined by 1 to 5 days
    """
  expect complaint(description, seed) == "accepted"
}

test "a range of counts gives way to the dates" (seed: u64) {
  expect invented(deliveries("30 to 5000", "2024-01-31", "unique"), seed).tables[1].count == 30
}

test "an optional date or reference is empty where there's no room" (seed: u64) {
  range = "date 2024-01-01 to 2024-01-03"
  made = invented("table t 3 rows\na {range} unique\nb {range} after a optional 0% empty", seed)
  expect values(made, "t.b").map(day => day == "")
    == values(made, "t.a").map(day => day == "2024-01-03")

  linked = invented(deliveries("50", "2024-07-01", "optional 0% empty"), seed)
  expect filled_count(linked, "deliveries.ordered") > 40
}

test "an optional reference keeps just its minimum where more would leave no room" (seed: u64) {
  description = """
    table courses 1 row
      id     key
      began  date 2024-01-02
    table pupils 2 rows
      id     key
      course ref courses 1 or more each optional 0% empty
      joined date 2024-01-03 to 2024-01-04 after course.began by 2 days
    table tests 3 rows
      pupil  ref pupils
      taken  date 2024-01-04 after pupil.joined
    """
  expect values(invented(description, seed), "pupils.course").sorted() == ["", "1"]
}

test "a date with no range of its own stays near, even if its reference is empty" (seed: u64) {
  calls = """
    table calls 20 rows
      about    ref days optional 50% empty
      returned date after about.day by 1 to 5 days
    """
  made = invented("{deliveries("10", "2024-12-31")}\n{calls}", seed)
  expect values(made, "calls.returned").all(day => "2024-01-02" <= day <= "2025-01-05")
}

test "a date with no range goes only as far away as a later date needs" (seed: u64) {
  calls = """
    table calls 20 rows
      id       key
      about    ref days optional 50% empty
      returned date after about.day by 1 day
    table complaints 1 row
      call     ref calls
      made     date 2030-01-06 after call.returned by 1 to 5 days
    """
  made = invented("{deliveries("10", "2024-12-31")}\n{calls}", seed)
  expect values(made, "calls.returned").filter(day => day > "2025-01-01") == ["2030-01-01"]
}

test "a search that gives up names what it couldn't meet, and doesn't call it impossible" {
  expect complaint(deliveries("366", "2024-12-31", "unique")) == """
    f: no rows were found that meet all of these, though there may be some:
      f:1: days has at most 366 rows
      f:2: days.day is from 2024-01-01 to 2024-12-31
      f:2: days.day is unique, and has only 366 possible values (from 2024-01-01 to 2024-12-31, leaving room for any dates that follow) to draw on
      f:3: deliveries has at least 366 rows
      f:4: deliveries.ordered requires a row of days
      f:4: deliveries.ordered is unique, and has only the rows of days to draw on
      f:5: deliveries.delivered is from 2024-01-01 to 2024-12-31
      f:5: deliveries.delivered comes after days.day
    """
}

test "what's certain to be impossible is still refused as that" {
  expect complaint(deliveries("366", "2024-12-31", "1 or more each"))
    .starts_with("f: these counts can't all hold")
  expect complaint(deliveries("1", "2024-01-01", each("", "optional")))
    .starts_with("f: these dates can't all hold")
}

test "gifts that every customer has to get are refused with that demand named" {
  expect complaint(gifts("5", 5, "1 each")) == """
    f: these dates can't all hold:
      f:6: welcome_gifts.sent is from 2020-01-01 to 2020-03-31
      f:6: welcome_gifts.sent comes after customers.joined
      f:8: holiday_gifts.customer refers to each row of customers at least 1 time
      f:9: holiday_gifts.sent is from 2024-12-01 to 2024-12-31
      f:9: holiday_gifts.sent comes after customers.joined by 1 day to 5 days
    """
}
