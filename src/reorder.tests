import time
import ./helpers { complaint, distinct, filled_count, invented, looked_up, values }

const shop = """
  table customers 10 rows
    id     key
    joined date 2024-01-01 to 2024-01-05
  table orders 60 rows
    customer ref customers
    shipped  date after paid by 1 to 2 days optional 0% empty
    paid     timestamp 2024-01-01 to 2024-01-03 after customer.joined optional
  """

test "shipping is after payment, which is after joining" (seed: u64) {
  made = invented(shop, seed)
  (paid, shipped) = (values(made, "orders.paid"), values(made, "orders.shipped"))
  for row, joined in looked_up(made, "orders.customer", "customers.joined") {
    expect (paid[row] == "") == (shipped[row] == "")
    if paid[row] == "" { continue }
    expect shipped[row] > paid[row]
    expect joined != "" and paid[row] > "{joined} 00:00:00"
  }
}

test "dates that only just fit are found" (seed: u64) {
  range = "date 2024-01-01 to 2024-01-03"
  made = invented("table t 9 rows\na {range}\nb {range} after a\nc {range} after a, b", seed)
  expect distinct(values(made, "t.b")) == ["2024-01-02"]
  expect distinct(values(made, "t.c")) == ["2024-01-03"]
}

test "a reply comes after its parent, and has none if there's no room" (seed: u64) {
  description = """
    table posts 50 rows
      id     key
      parent ref posts optional 0% empty
      day    date 2024-01-01 to 2024-01-03 after parent.day
    """
  made = invented(description, seed)
  days = values(made, "posts.day")
  expect filled_count(made, "posts.parent") > 0
  for row, parents_day in looked_up(made, "posts.parent", "posts.day") {
    if parents_day != "" { expect days[row] > parents_day }
  }
}

type Small = Int where 0 <= it <= 4

// A column's range is some days of January, and it may follow an earlier column by some days.
data Sample { first: Small, extra: Small, after: Small?, gap: (Small, Small)?, has_time: Bool }
type Samples = List<Sample> where 1 <= it.size <= 4

fn followed(samples: [Sample], index: Size) -> Int? {
  if index == 0 { none } else { samples[index].after.map(earlier => earlier % index) }
}

fn describe(samples: [Sample], allows_times: Bool) -> Text {
  var text = "table t 8 rows"
  for index, sample in samples {
    kind = if allows_times and sample.has_time { "timestamp" } else { "date" }
    text += "\nc{index} {kind} 2024-01-0{1 + sample.first} to 2024-01-0{1 + sample.first + sample.extra}"
    earlier = followed(samples, index) else continue
    text += " after c{earlier}"
    if sample.gap is some((least, extra)) { text += " by {1 + least} to {1 + least + extra} days" }
  }

  text
}

// Tries every day for each column that `days` doesn't have yet.
fn can_finish(samples: [Sample], days: List<Int>) -> Bool {
  sample = samples.get(days.size) else return true
  (least, extra) = sample.gap else (0, 4 + 4)
  for day in sample.first..=sample.first + sample.extra {
    gap = followed(samples, days.size).map(earlier => day - days[earlier]) else (1 + least)
    if 1 + least <= gap <= 1 + least + extra and can_finish(samples, days + [day]) { return true }
  }

  false
}

test "dates are refused just when no days would do" (samples: Samples) {
  expect (complaint(describe(samples, false)) == "accepted") == can_finish(samples, [])
}

fn moment(text: Str) -> Moment {
  full = if text.has(' ') { text.replace(" ", "T") } else { "{text}T00:00:00" }
  time.parse("{full}Z") else panic("that's a time")
}

test "dates and timestamps keep their ranges and gaps" (samples: Samples, seed: u64) {
  made = invented(describe(samples, true), seed) catch refused {
    expect refused is :conflict("these dates can't all hold", _)
    return
  }

  for index, sample in samples {
    for row, text in values(made, "t.c{index}") {
      later = moment(text)
      expect sample.first < time.date(later).day <= 1 + sample.first + sample.extra
      column = followed(samples, index) else continue
      earlier = moment(values(made, "t.c{column}")[row])
      expect later > earlier
      (least, extra) = sample.gap else continue
      start = if sample.has_time { earlier } else { time.date(earlier).start_of_day() }
      expect 24h * (1 + least) <= later - start <= 24h * (1 + least + extra)
    }
  }
}

test "two dates through one reference don't depend on where another table is" (seed: u64) {
  posts = """
    table posts 16 rows
      id     key
      parent ref posts optional 0% empty
      made   date 2024-01-01 to 2024-01-04 after parent.made by 3 days
      shown  date 2024-01-01 to 2024-01-05 after parent.shown
    """
  likes = "table likes 1 row\npost ref posts\nday date after post.shown by 1 day"
  expect values(invented("{posts}\n{likes}", seed), "posts.shown")
    == values(invented("{likes}\n{posts}", seed), "posts.shown")
}
