// A share of empty cells never causes a refusal.
import ./helpers { invented, values }

fn filled_count(description: Str, path: Str, seed: u64) -> Int {
  values(invented(description, seed), path).count(value => value != "")
}

test "a few more events get dates, if the reports need their days" (seed: u64) {
  description = """
    table authors 10 rows
      id key
    table events 50 rows
      id key
      held date 2020-01-01 to 2024-12-31 optional 90% empty
    table reports 300 rows
      author ref authors
      event ref events
      day date after event.held by 1 to 5 days
      unique author, day
    """
  expect 6 <= filled_count(description, "events.held", seed) <= 10
}

test "every card that has to be used gets an owner" {
  set_time_limit(120s)
  description = """
    table customers 5000 rows
      id key
    table cards 1000 rows
      id key
      owner ref customers unique optional 50% empty
    table purchases 20000 rows
      customer ref customers
      card ref cards 1 or more each where owner is customer
    """
  expect filled_count(description, "cards.owner", 1) == 1000
}
