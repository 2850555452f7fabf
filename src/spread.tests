// A handful of rows never drags the dates of all the others with it.
import random { Rng }
import ./helpers { empty_count, filled_count, invented, mismatch, values }
import ./samples { one_in, pick }

fn least_in_a_year(days: [Text]) -> Int {
  List.filled_by(5, at => days.count(day => day.starts_with("{2020 + at}"))).min() else 0
}

test "customers who get no gift join in any year" (seed: u64) {
  description = """
    table customers 1000 rows
      id key
      joined_on date 2020-01-01 to 2024-12-31
    table gifts 5 rows
      customer_id ref customers
      sent_on date 2024-12-01 to 2024-12-31 after customer_id.joined_on by 1 to 5 days
    """
  expect least_in_a_year(values(invented(description, seed), "customers.joined_on")) >= 100
}

test "orders that aren't recalled are paid in any year" (seed: u64) {
  description = """
    table orders 1000 rows
      id key
      paid_on date 2020-01-01 to 2024-12-31
      recalled_on date 2020-01-01 to 2020-03-31 after paid_on optional 98% empty
    """
  made = invented(description, seed)
  expect least_in_a_year(values(made, "orders.paid_on")) >= 100
  expect filled_count(made, "orders.recalled_on") == 20
}

// Adds five rows or so, which leave `many.day` only a part of its five years if it's in one of
// them. Returns what's added to that column's `after`, to its table, and to the description.
fn draw_handful(edit rng: Rng) -> (Text, Text, Text) {
  year = rng.between(2020, 2023)
  kind = pick(edit rng, ["date", "timestamp"])
  days = "{kind} {year}-06-01 to {year}-06-30"
  gap = pick(edit rng, ["", "by 1 to 5 days", "by 1 to 900 days"])
  reference = "ref many {pick(edit rng, ["", "unique", "0 to 2 each", "optional"])}"
  few = "table few 5 rows\nid key\nup {reference}\n"
  match rng.below(5) {
    0 => ("", "rare {days} after day {gap} optional 99% empty", "")
    1 => ("", "", "{few}day {days} after up.day {gap} optional 0% empty")
    2 => ("", "next date after day by 2 days", "{few}day {days} after up.next {gap}")
    3 => ("cause.day", "cause ref few optional 99% empty", "table few 5 rows\nid key\nday {days}")
    else => ("", "", "{few}day {days} after up.day {gap}")
  }
}

test "whatever follows a few rows, the others keep their spread and their shares" (seed: u64) {
  set_time_limit(120s)
  var rng = random.new(seed)
  (cause, column, table) = draw_handful(edit rng)
  is_optional = (table.is_empty() or table.contains("0% empty")) and one_in(edit rng, 2)

  (kind, after, wish) = match rng.below(4) {
    0 if not is_optional => ("timestamp", [cause, "parent.day"], "")
    1 if cause.is_empty() => ("date", [cause, ""], pick(edit rng, ["unique", "\nunique day, flag"]))
    else => (pick(edit rng, ["date", "timestamp"]), [cause, ""], "")
  }

  earlier = after.filter(name => not name.is_empty()).join(", ")
  order = if earlier.is_empty() { "" } else { "after {earlier}" }
  share = if is_optional and not wish.has(',') { "optional 10% empty" } else { "" }
  description = """
    table many 500 rows
      id     key
      flag   boolean
      parent ref many optional 80% empty
      day    {kind} 2020-01-01 to 2024-12-31 {order} {share} {wish}
      {column}
    {table}
    """
  made = invented(description, seed)
  days = values(made, "many.day")
  expect mismatch(description, least_in_a_year(days) >= 25, true) == none
  empty = if share == "" { 0 } else { 50 }
  expect mismatch(description, empty_count(made, "many.day"), empty) == none
}

const gifts = """
  table gifts 5 rows
    customer ref customers
    sent     date 2024-12-01 to 2024-12-31 after customer.joined by 1 to 5 days
  """

fn unsponsored(description: Str, seed: u64) -> Int {
  empty_count(invented(description, seed), "customers.sponsor")
}

test "as many customers have sponsors when their dates are spread" (seed: u64) {
  customers = """
    table customers 200 rows
      id      key
      sponsor ref customers optional
      joined  timestamp 2020-01-01 to 2024-12-31 after sponsor.joined
    """
  expect 40 <= unsponsored("{customers}\n{gifts}", seed) <= unsponsored(customers, seed)
}

test "unique dates that only just leave room are still accepted, and spread" (seed: u64) {
  description = """
    table orders 90 rows
      id    key
      paid  date 2020-01-01 to 2024-12-31 unique
      noted date 2020-01-01 to 2020-03-31 after paid optional 5% empty
    """
  made = invented(description, seed)
  expect empty_count(made, "orders.noted") == 5
  expect values(made, "orders.paid").any(day => day > "2020-03-31")
}

test "a few rows don't cost a unique date its values" (seed: u64) {
  description = """
    table customers 500 rows
      id     key
      joined date 2020-01-01 to 2024-12-31 unique optional 10% empty
    {gifts} optional
    """
  expect empty_count(invented(description, seed), "customers.joined") == 50
}

fn joined(last_day: Str, last_gift: Str, seed: u64) -> List<Text> {
  description = """
    table customers 500 rows
      id       key
      joined   date 2024-01-01 to {last_day}
    table gifts 1 row
      customer ref customers
      sent     date 2024-01-01 to {last_gift} after customer.joined
    """
  values(invented(description, seed), "customers.joined")
}

test "every row leaves room only if that takes less than a tenth of the range" (seed: u64) {
  expect joined("2024-01-11", "2024-01-11", seed) == joined("2024-01-10", "2024-12-31", seed)
  expect joined("2024-01-10", "2024-01-10", seed).has("2024-01-10")
}

test "spread dates don't depend on the order of the tables" (seed: u64) {
  customers = """
    table customers 50 rows
      id      key
      sponsor ref customers optional
      joined  timestamp 2020-01-01 to 2024-12-31 after sponsor.joined
    """
  expect values(invented("{customers}\n{gifts}", seed), "customers.joined")
    == values(invented("{gifts}\n{customers}", seed), "customers.joined")
}

test "one late row near the top of a tree doesn't take the whole tree with it" {
  staff = """
    table customers 200 rows
      id      key
      sponsor ref customers optional 0% empty
      joined  date 2020-01-01 to 2024-12-31 after sponsor.joined
    """
  description = each(staff, "{staff}\n{gifts}")
  for seed in 0..100 {
    days = values(invented(description, u64(seed)), "customers.joined")
    expect (seed, days.count(day => day >= "2024") <= 120) == (seed, true)
  }
}

// How many of these dates or timestamps are in the fifth of these years that has the most.
fn most_in_a_fifth(times: [Text], first_year: Int, years: Int) -> Int {
  var by_fifth = [0; 5]
  for text in times.filter(text => text != "") {
    year = text[..4].to_int() else panic("a date starts with its year")
    by_fifth[(year - first_year) * 5 / years] += 1
  }

  by_fifth.max() else 0
}

test "hires spread over the range, and nearly everyone has a boss" {
  (count, first_year, boss, seed) =
    each((10_000, 2020, "", 1), (1000, 2020, "unique", 1), (2000, 2015, "", 167))
  description = """
    table employees {count} rows
      id key
      boss ref employees {boss} optional 0% empty
      hired date {first_year}-01-01 to 2024-12-31 after boss.hired
    """
  made = invented(description, u64(seed))
  expect most_in_a_fifth(values(made, "employees.hired"), first_year, 2025 - first_year) * 100
    <= 35 * count
  expect empty_count(made, "employees.boss") * 100 <= 2 * count
}

// Many rows draw the same day, and a row's parent may be the one just before it.
fn draw_tree(edit rng: Rng, count: Int) -> Text {
  limit = pick(edit rng, ["", "unique", "0 to 2 each"])
  gap = pick(edit rng, ["", "", "by 1 to 3000 days"])
  more = pick(edit rng, [
    "",
    "desk number 1 to 9\nunique desk, hired",
    "trained date 2020-01-01 to 2024-12-31 after boss.trained",
    "table gifts 5 rows\nto ref staff\nsent date 2024-12-01 to 2024-12-31 after to.hired by 3 days",
    "table gifts 5 rows\nto ref staff\nsent date 2020-06-01 to 2020-06-30 after to.hired",
  ])

  """
    table staff {count} rows
      id    key
      boss  ref staff {limit} optional 0% empty
      hired {pick(edit rng, ["date", "date", "timestamp"])} 2020-01-01 to 2024-12-31 after boss.hired {gap}
    {more}
    """
}

test "dates that follow their parents' spread over the range, and few rows lose theirs" (
  seed: u64,
) {
  set_time_limit(120s)
  var rng = random.new(seed)
  count = rng.between(1000, 4000)
  description = draw_tree(edit rng, count)
  made = invented(description, seed)
  crowd = most_in_a_fifth(values(made, "staff.hired"), 2020, 5)
  roots = empty_count(made, "staff.boss")

  // A gift can still take up to a fifth of the rows with it.
  (most_crowd, most_roots) = if description.contains("gifts") { (45, 5) } else { (35, 2) }
  expect mismatch(description, crowd * 100 <= most_crowd * count, true) == none
  expect mismatch(description, roots * 100 <= most_roots * count, true) == none
}
