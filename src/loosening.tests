// A share of empty cells never causes a refusal.
import random { Rng }
import ./helpers { complaint, empty_count, filled_count, invented, mismatch, values }
import ./samples { pick }
import ./where_samples

test "a few more events get dates, if the reports need their days" (seed: u64) {
  description = """
    table authors 10 rows
      id key
    table events 50 rows
      id key
      held date 2020-01-01 to 2024-12-31 optional 90% empty
    table reports 300 rows
      author ref authors
      event ref events
      day date after event.held by 1 to 5 days
      unique author, day
    """
  expect 6 <= filled_count(invented(description, seed), "events.held") <= 10
}

test "every card that has to be used gets an owner" {
  description = """
    table customers 5000 rows
      id key
    table cards 1000 rows
      id key
      owner ref customers unique optional 50% empty
    table purchases 20000 rows
      customer ref customers
      card ref cards 1 or more each where owner is customer
    """
  made = invented(description)
  expect empty_count(made, "cards.owner") == 0

  // The cards that the share would have left out get as many purchases as the others.
  expect values(made, "purchases.card").group_by(card => card).all((_, uses) => uses.size >= 3)
}

test "a date is left empty if it would cost a row the parent that a condition needs" (seed: u64) {
  (uses, follower) = each(("0 to 3 each", ""), ("", "held date after of.formed by 1 day"))
  description = """
    table teams 5 rows
      id     key
      parent ref teams optional 0% empty
      formed date 2024-01-06 to 2024-01-08 after parent.formed by 3 days optional 0% empty
    table audits 10 rows
      of     ref teams
      by     ref teams {uses} where parent is of
      {follower}
    """
  expect complaint(description, seed) == "accepted"
}

// Each of these has room to spare with the right cells empty. SHARE stands for a percentage.
fn draw_demanding(edit rng: Rng) -> Text {
  match rng.below(3) {
    0 => """
      table authors {rng.between(2, 4)} rows
        id     key
      table events 40 rows
        id     key
        held   date 2020-01-01 to 2024-12-31 optional SHARE empty
      table reports 60 rows
        author ref authors
        event  ref events
        day    {pick(edit rng, ["date", "timestamp"])} after event.held by {pick(edit rng, ["2", "1 to 3"])} days
        unique author, day
      """
    1 => """
      table customers 200 rows
        id       key
      table cards 60 rows
        id       key
        owner    ref customers {pick(edit rng, ["", "unique", "0 to 2 each"])} optional SHARE empty
      table purchases 600 rows
        customer ref customers
        card     ref cards {pick(edit rng, ["1 or more", "0 to 12"])} each where owner is customer
      """
    else => """
      table campaigns 5 rows
        id       key
        began    date 2024-12-01 to 2024-12-20
      table leads 20 rows
        id       key
        campaign ref campaigns optional SHARE empty
        called   date 2020-01-01 to 2024-12-31 after campaign.began optional SHARE empty
      table sales 15 rows
        lead     ref leads {pick(edit rng, ["", "unique"])}
        made     date 2020-01-01 to 2020-12-31 after lead.called
      """
  }
}

test "a share gives way to whatever needs its cells filled, or needs them empty" (seed: u64) {
  set_time_limit(120s)
  var rng = random.new(seed)
  parts = draw_demanding(edit rng).split_text("SHARE").map(part => "{part}")
  var description = copy parts[0]
  for part in parts[1..] {
    description += pick(edit rng, ["0%", "50%", "90%", "100%"]) + part
  }

  expect mismatch(description, complaint(description, seed), "accepted") == none
}

test "a generated description that's accepted is accepted with any other shares" (seed: u64) {
  set_time_limit(120s)
  var rng = random.new(seed)
  var tables = where_samples.draw_accepted(edit rng, seed)
  for edit table in tables {
    for edit column in table.columns {
      if column.is_optional() { column.empty_percent = samples.draw_percent(edit rng) }
    }
  }

  // A few of these are so tight that the seed decides, whatever their shares are.
  description = samples.describe(tables)
  lucky = List
    .filled_by(5, more => seed +% u64(more))
    .first_where(other => complaint(description, other) == "accepted")

  expect mismatch(description, complaint(description, lucky else seed), "accepted") == none
}

test "an optional reference with a minimum can lead to dates with little room" (seed: u64) {
  description = """
    table campaigns 31 rows
      id       key
      began    date 2024-12-01 to 2024-12-31 unique
    table leads 10 rows
      id       key
      campaign ref campaigns optional 0% empty
      called   date 2024-12-01 to 2024-12-10 after campaign.began optional
    table sales 30 rows
      lead     ref leads 1 or more each optional 50% empty
      made     date after lead.called by 2 days
    """
  expect complaint(description, seed) == "accepted"
}
