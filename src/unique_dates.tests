// Dates that are unique and follow others. The audit checks both before rows are returned.
import ./helpers { complaint, distinct, empty_count, filled_count, invented, looked_up, values }

fn shifts(employees: Int, hired: Str, count: Int, day: Str, reference: Str = "") -> Text {
  """
    table employees {employees} rows
      id key
      hired_on date {hired}
    table shifts {count} rows
      employee_id ref employees {reference}
      day date {day}
      unique employee_id, day
    """
}

const in_2024 = "2024-01-01 to 2024-12-31 after employee_id.hired_on"
const until_the_20th = "2024-01-01 to 2024-01-20 after employee_id.hired_on"

test "an employee has one shift a day, after the day of hiring" (seed: u64) {
  made = invented(shifts(20, "2024-01-01 to 2024-06-30", 500, in_2024), seed)
  hired = looked_up(made, "shifts.employee_id", "employees.hired_on")
  days = values(made, "shifts.day")
  var seen = Set<(Text, Text)>()
  for row, employee in values(made, "shifts.employee_id") {
    expect hired[row] != "" and days[row] > hired[row]
    seen.add((employee, days[row]))
  }

  expect seen.size == 500

  // Nobody had to be hired earlier to make room.
  expect values(made, "employees.hired_on").any(day => day >= "2024-03-01")
}

test "shifts can take every day that's left" (seed: u64) {
  hired = each("2024-01-10 to 2024-01-10", "2024-01-10 to 2024-12-31")
  made = invented(shifts(3, hired, 30, until_the_20th, each("", "10 each")), seed)
  expect distinct(values(made, "shifts.day")).size == 10
}

test "too few days are a conflict of counts, which names the `after`" {
  expect complaint(shifts(3, "2024-01-10 to 2024-01-10", 31, until_the_20th)) == """
    f: these counts can't all hold:
      f:1: employees has at most 3 rows
      f:3: employees.hired_on is from 2024-01-10 to 2024-01-10
      f:4: shifts has at least 31 rows
      f:6: shifts.day comes after employees.hired_on
      f:7: shifts.employee_id with shifts.day is unique, and has only the rows of employees times 10 possible values (from 2024-01-11 to 2024-01-20, in date order) to draw on
    """
}

fn newsletters(count: Int, drafted: Str, published: Str) -> Text {
  """
    table newsletters {count} rows
      id key
      drafted_on date 2024-01-01 to 2024-01-31 {drafted}
      published_on {published}
    """
}

const soon_after = "date after drafted_on by 1 to 5 days unique"

test "no two newsletters are published on one day" (seed: u64) {
  for (count, drafted) in [(20, ""), (35, ""), (31, "unique")] {
    made = invented(newsletters(count, drafted, soon_after), seed)
    expect distinct(values(made, "newsletters.published_on")).size == count
  }

  expect complaint(newsletters(36, "", soon_after), seed)
    .contains("f:4: newsletters.published_on comes after newsletters.drafted_on by 1 day to 5 days")
}

test "a unique timestamp finds the few times that its gap leads to" (seed: u64) {
  made = invented(newsletters(31, "", "timestamp after drafted_on by 1 hour unique"), seed)
  expect distinct(values(made, "newsletters.drafted_on")).size == 31
}

test "an optional unique date is empty once its days run out" (seed: u64) {
  made = invented(newsletters(50, "", "{soon_after} optional 0% empty"), seed)
  expect empty_count(made, "newsletters.published_on") == 15
}

test "a unique date can follow another that's unique and follows one" (seed: u64) {
  archived = "archived_on date after published_on by 1 to 2 days unique"
  expect complaint(newsletters(35, "", "{soon_after}\n{archived}"), seed) == "accepted"
}

test "two dates that follow others can be unique together" (seed: u64) {
  dates = """
    date after drafted_on by 1 day
    pulled_on date after published_on by 1 to 3 days
    unique published_on, pulled_on
    """
  expect complaint(newsletters(80, "", dates), seed) == "accepted"
}

test "a unique date follows its parent's, and the row keeps that parent" (seed: u64) {
  description = """
    table posts 50 rows
      id     key
      parent ref posts optional 0% empty
      day    date 2024-01-01 to 2024-02-19 after parent.day unique
    """
  expect empty_count(invented(description, seed), "posts.parent") == 1
}

test "a unique date with no range stays near, even if its reference is empty" (seed: u64) {
  description = """
    table orders 10 rows
      id     key
      paid   date 2024-01-01 to 2024-01-31
    table calls 30 rows
      about  ref orders optional 50% empty
      made   date after about.paid by 1 to 5 days unique
    """
  expect values(invented(description, seed), "calls.made")
    .all(day => "2024-01-02" <= day <= "2024-02-05")
}

test "a unique date with no range goes only as far back as a later date needs" (seed: u64) {
  description = """
    table orders 1 row
      id     key
      paid   date 2024-01-10
    table calls 8 rows
      about  ref orders optional 100% empty
      made   date after about.paid by 1 to 5 days unique
      closed date 2024-01-13 after made
    """
  expect values(invented(description, seed), "calls.made").all(day => day >= "2024-01-01")
}

test "references don't crowd more unique dates into a month than it has days" (seed: u64) {
  description = """
    table posts 200 rows
      id        key
      drafted   date 2024-01-01 to 2024-12-31
      published date after drafted by 1 to 5 days unique
    table comments 500 rows
      post      ref posts
      made      date 2024-01-01 to 2024-01-31 after post.published
    """
  expect complaint(description, seed) == "accepted"
}

test "a date with nothing to follow leaves the scarce days to those that do" (seed: u64) {
  description = """
    table orders 20 rows
      id     key
      paid   date 2024-01-01 to 2024-01-31
    table calls 100 rows
      about  ref orders optional 90% empty
      made   date after about.paid by 1 to 5 days unique
    """
  expect empty_count(invented(description, seed), "calls.about") == 90
}

const first_week = "after employee_id.hired_on by 1 to 5 days"
const any_year = "2020-01-01 to 2024-12-31"

test "a gap gives each employee only so many days" (seed: u64) {
  reference = each("", "1 or more each", "2 to 9 each")
  expect complaint(shifts(40, any_year, each(120, 200), first_week, reference), seed) == "accepted"
}

test "more shifts than a gap has days are a conflict of counts" {
  expect complaint(shifts(3, any_year, 16, first_week)) == """
    f: these counts can't all hold:
      f:1: employees has at most 3 rows
      f:4: shifts has at least 16 rows
      f:6: shifts.day comes after employees.hired_on by 1 day to 5 days
      f:7: shifts.employee_id with shifts.day is unique, and has only the rows of employees times 5 possible values to draw on
    """
}

test "a gap limits a date that's unique by itself too" (seed: u64) {
  alone = shifts(3, any_year, 15, first_week).replace("unique employee_id, day", "unique day")
  expect complaint(alone, seed) == "accepted"
  expect complaint(alone.replace("15 rows", "16 rows"), seed) == """
    f: these counts can't all hold:
      f:1: employees has at most 3 rows
      f:4: shifts has at least 16 rows
      f:5: shifts.employee_id refers to each row of employees at most 5 times, and is never empty
      f:6: shifts.day comes after employees.hired_on by 1 day to 5 days
      f:7: shifts.day is unique, so only 5 rows can follow each row of employees
    """
}

test "a gap in a row's own dates limits its count" (seed: u64) {
  pair = "date after drafted_on by 1 to 3 days\nunique drafted_on, published_on"
  hourly = "timestamp after drafted_on by 1 hour unique"
  for (most, published) in [(93, pair), (31, hourly)] {
    expect complaint(newsletters(most, "", published), seed) == "accepted"
    refused = complaint(newsletters(most + 1, "", published), seed)
    expect refused.starts_with("f: these counts can't all hold")
    expect refused.contains("published_on comes after newsletters.drafted_on")
  }
}

test "a range of counts stays within what a gap allows" (seed: u64) {
  description = shifts(3, any_year, 1, first_week).replace("1 rows", "10 to 5000 rows")
  expect invented(description, seed).tables[1].count <= 15
}

test "a date has few days for each employee, but many for what follows it" (seed: u64) {
  description = shifts(40, any_year, 100, first_week)
  expect complaint("{description}\npaid date after day by 1 day unique", seed) == "accepted"
}

test "a reference moves for a unique date that follows it through another" (seed: u64) {
  description = shifts(40, any_year, 200, "after began by 1 day")
  began = "began date after employee_id.hired_on by 1 to 6 days"
  expect complaint("{description}\n{began}", seed) == "accepted"
}

test "an optional reference keeps its minimum, and is empty once its days run out" (seed: u64) {
  description = """
    table orders 2 rows
      id     key
      paid   date 2024-01-01 to 2024-01-31
    table calls 30 rows
      about  ref orders 1 or more each optional 0% empty
      made   date after about.paid by 1 to 3 days unique
    """
  expect filled_count(invented(description, seed), "calls.about") <= 6
}

test "an optional date doesn't take the room that unique dates need" (seed: u64) {
  reviews = """
    table reviews 50 rows
      employee_id ref employees
      held date 2024-01-18 after employee_id.hired_on by 1 day optional 0% empty
    """
  description = shifts(3, "2024-01-10 to 2024-01-31", 30, until_the_20th)
  expect complaint("{description}\n{reviews}", seed) == "accepted"
}
