// Descriptions with plenty of room are accepted, and their rows spread over the targets that
// qualify. The audit has seen that the rows of an accepted description meet it.
import random { Rng }
import ./database { Database }
import ./helpers { complaint, distinct, invented, mismatch, values }
import ./samples { pick }

test "projects and comments spread over the tenants that have a team, under either name" {
  name = each("comments", "tasks")
  description = """
    table tenants 20 rows
      id key
    table teams 10 rows
      id key
      tenant ref tenants
    table projects 100 rows
      id key
      tenant ref tenants
      team ref teams where tenant is tenant
    table {name} 2000 rows
      tenant ref tenants
      project ref projects where tenant is tenant
    """
  made = invented(description, u64(each(1..=3)))
  with_team = distinct(values(made, "teams.tenant"))
  expect with_team.size >= 5
  expect distinct(values(made, "projects.tenant")) == with_team
  expect distinct(values(made, "{name}.tenant")) == with_team
}

// Only the first table has fewer rows than there are tenants. Each of the others refers to an
// earlier one in its own tenant, and no row comes near a limit.
fn draw_levels(edit rng: Rng, names: [Text]) -> Text {
  var description = """
    table tenants 20 rows
      id     key
    table {names[0]} 8 rows
      id     key
      tenant ref tenants
    """
  for level in 1..names.size {
    is_last = level == names.size - 1
    uses = if is_last { pick(edit rng, ["", "1 or more each", "0 to 900 each"]) } else { "" }
    above = names[if is_last { rng.between(1, level - 1) } else { rng.below(level) }]
    description += """

      table {names[level]} {if is_last { 1500 } else { rng.between(80, 120) }} rows
        id     key
        tenant ref tenants
        above  ref {above} {uses} where tenant is tenant
      """
  }

  description
}

test "levels that are kept in their tenant are accepted and spread, under any names" (seed: u64) {
  set_time_limit(120s)
  var rng = random.new(seed), names: List<Text> = ["a", "b", "c", "d"]
  rng.shuffle(edit names)
  names.truncate(rng.between(3, 4))
  description = draw_levels(edit rng, names)
  expect mismatch(description, complaint(description, seed), "accepted") == none

  made = invented(description, seed)
  tenant_counts = names.map(name => distinct(values(made, "{name}.tenant")).size)
  are_spread = tenant_counts.all(count => count * 2 > tenant_counts[0])
  expect mismatch(description, are_spread, true) == none
}

// The rows of a table that a column refers to at least twice.
fn used_twice(made: Database, path: Str) -> List<Text> {
  keys = values(made, path)
  distinct(keys).filter(key => keys.count(other => other == key) >= 2)
}

test "500 transfers spread over the customers who have two accounts" {
  description = """
    table customers 10 rows
      id key
    table accounts 15 rows
      id key
      owner_id ref customers 1 to 3 each
    table transfers 500 rows
      from_id ref accounts
      to_id ref accounts where owner_id is from_id.owner_id and id is not from_id
      owner copy from_id.owner_id
    """
  made = invented(description, u64(each(1..=20)))
  expect distinct(values(made, "transfers.owner")) == used_twice(made, "accounts.owner_id")
}

test "orders spread over the customers who have another address to bill" {
  description = """
    table customers 1000 rows
      id key
    table addresses 1500 rows
      id key
      customer ref customers 1 to 3 each
    table orders 20000 rows
      customer ref customers
      ship ref addresses where customer is customer
      bill ref addresses where customer is customer and id is not ship
    """
  made = invented(description)
  expect distinct(values(made, "orders.customer")) == used_twice(made, "addresses.customer")
}

// Some customer can have three addresses, and nothing limits how often one is used.
fn draw_orders(edit rng: Rng, count: Int) -> Text {
  customers = rng.between(5, 40)
  uses = pick(edit rng, ["", "1 to 3 each", "1 or more each"])
  references = pick(edit rng, [
    "x ref addresses\ny ref addresses where customer is x.customer and id is not x",
    """
      customer ref customers
      x ref addresses where customer is customer
      y ref addresses where customer is customer and id is not x
      """,
  ])
  third = "z ref addresses where customer is x.customer and id is not x and id is not y"
  """
    table customers {customers} rows
      id       key
    table addresses {customers + rng.between(2, customers)} rows
      id       key
      customer ref customers {uses}
    table orders {count} rows
    {references}
    {pick(edit rng, ["", "", third])}
    """
}

test "however many rows use the same targets again, they're accepted" (seed: u64) {
  set_time_limit(120s)
  var rng = random.new(seed)
  count = [1, 50, 2000][rng.below(3)]
  description = draw_orders(edit rng, count)
  expect mismatch(description, complaint(description, seed), "accepted") == none
}

// Here the addresses have to move first, so that each has another with the same customer.
fn draw_all_billed(edit rng: Rng, count: Int) -> Text {
  customers = rng.between(5, 15)
  uses = pick(edit rng, ["", "0 to 3 each", "optional 90% empty"])
  placed = pick(edit rng, ["", "placed date 2020-01-01 to 2025-12-31 after customer.joined"])
  """
    table customers {customers} rows
      id       key
      joined   date 2020-01-01 to 2024-12-31
    table addresses {customers + rng.between(1, 5)} rows
      id       key
      customer ref customers {uses}
    table orders {count} rows
      id       key
      code     pattern "???-###" unique
      customer ref customers
      ship     ref addresses where customer is customer
      bill     ref addresses 1 or more each where customer is customer and id is not ship
      {placed}
    table invoices {count} rows
      order    ref orders 1 each
    table notes {count} rows
      customer ref customers
      address  ref addresses where customer is customer
    """
}

test "many rows don't keep their targets from moving to where they're needed" (seed: u64) {
  set_time_limit(120s)
  var rng = random.new(seed)
  count = [40, 1500][rng.below(2)]
  description = draw_all_billed(edit rng, count)
  expect mismatch(description, complaint(description, seed), "accepted") == none
}
