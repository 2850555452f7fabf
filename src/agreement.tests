import ./helpers { complaint, distinct, empty_count, invented, looked_up, values }

const shop = """
  table customers 1000 rows
    id key
    joined_on date 2020-01-01 to 2024-12-31
  table addresses 2000 rows
    id key
    customer_id ref customers 1 to 3 each
    street street
  table orders 5000 rows
    id key
    customer_id ref customers
    address_id ref addresses where customer_id is customer_id
    placed_at timestamp 2020-01-01 to 2025-06-30 after customer_id.joined_on
  """

test "orders go to their own customer's address, and spread over the customers" {
  made = invented(shop, u64(each(1..=3)))
  customers = values(made, "orders.customer_id")
  expect looked_up(made, "orders.address_id", "addresses.customer_id") == customers
  expect distinct(customers).size >= 900
  expect distinct(values(made, "orders.address_id")).size >= 1700
}

test "each account sends to the other of its owner" (seed: u64) {
  description = """
    table owners 50 rows
      id key
    table accounts 100 rows
      id key
      owner_id ref owners 2 each
    table transfers 100 rows
      from_id ref accounts unique
      to_id ref accounts where owner_id is from_id.owner_id and id is not from_id unique
    """
  made = invented(description, seed)
  owners = looked_up(made, "transfers.from_id", "accounts.owner_id")
  expect looked_up(made, "transfers.to_id", "accounts.owner_id") == owners
  senders = values(made, "transfers.from_id")
  for row, receiver in values(made, "transfers.to_id") { expect receiver != senders[row] }
}

test "a search that gives up names the conditions, and doesn't call them impossible" {
  expect complaint("table a 1 row\nid key\ntable b 2 rows\nx ref a\ny ref a where id is not x")
    == """
      f: no rows were found that meet all of these, though there may be some:
        f:1: a has at least 1 row
        f:1: a has at most 1 row
        f:3: b has at least 2 rows
        f:3: b has at most 2 rows
        f:5: b.y refers to a where id is not x
        f:5: b.y requires a row of a
      """
}

test "a condition is named if it leaves no room for another column of its unique list" {
  expect complaint("""
    table a 1 row
      id key
    table b 2 rows
      x ref a
      y ref a where id is not x
      city city
      unique x, y, city
    """)
    .contains("f:5: b.y refers to a where id is not x")
}

test "only the few customers who have an address get orders" (seed: u64) {
  description = """
    table customers 1000 rows
      id key
    table addresses 10 rows
      id key
      customer_id ref customers
    table orders 200 rows
      id key
      customer_id ref customers
      address_id ref addresses 20 each where customer_id is customer_id
    """
  made = invented(description, seed)
  customers = values(made, "orders.customer_id")
  expect looked_up(made, "orders.address_id", "addresses.customer_id") == customers
  expect distinct(customers) == distinct(values(made, "addresses.customer_id"))
  expect distinct(customers).size >= 7
}

// The audit has seen that the rows of an accepted description meet it.
fn follows(users: Int, uses: Str, seed: u64) -> Text {
  description = """
    table users {users} rows
      id key
    table follows {users * (users - 1)} rows
      follower_id ref users {uses}
      followed_id ref users {uses} where id is not follower_id
      unique follower_id, followed_id
    """
  complaint(description, seed)
}

test "everyone can follow everyone else" (seed: u64) {
  for users in [2, 4, 12] {
    expect follows(users, "", seed) == "accepted"
    expect follows(users, "{users - 1} each", seed) == "accepted"
  }
}

fn orders(owner: Str, rows: Int, customer: Str, address: Str, seed: u64, rest: Str = "") -> Text {
  description = """
    table customers 30 rows
      id key
    table addresses 60 rows
      id key
      customer ref customers {owner}
    table orders {rows} rows
      customer ref customers {customer}
      address ref addresses {address} where customer is customer
      {rest}
    """
  complaint(description, seed)
}

test "addresses move to the customers who need them" (seed: u64) {
  expect orders("", 100, "1 or more each", "", seed) == "accepted"
  expect orders("optional 90% empty", 100, "1 or more each", "", seed) == "accepted"
  expect orders("1 to 3 each", 120, "4 each", "2 each", seed) == "accepted"
  expect orders("", 60, "1 or more each", "1 or more each", seed) == "accepted"
}

test "a list of a customer and their own address can use every combination" (seed: u64) {
  expect orders("", 60, "", "", seed, "unique customer, address") == "accepted"
  expect orders("", 120, "", "", seed, "gift boolean\nunique customer, address, gift") == "accepted"
}

test "words in a unique list are numbered if the conditions leave too few" {
  description = """
    table a 3 rows
      id key
    table b {words.variety(:country) * 5} rows
      x ref a
      y ref a where id is x
      country country
      unique x, y, country
    """
  expect complaint(description) == "accepted"
}

test "a share of empty rows gives way to an `is not`" (seed: u64) {
  description = """
    table a 1 row
      id key
    table b 5 rows
      x ref a optional 0% empty
      y ref a where id is not x
    """
  expect values(invented(description, seed), "b.x") == List.filled(5, "")
}

test "tasks stay within their tenant and their project, and keep their shares" {
  description = """
    table tenants 20 rows
      id key
    table users 600 rows
      id key
      tenant_id ref tenants 1 or more each
      joined_on date 2020-01-01 to 2024-12-31
    table projects 150 rows
      id key
      tenant_id ref tenants
      owner_id ref users 0 to 2 each where tenant_id is tenant_id
      started_on date 2020-01-01 to 2024-12-31 after owner_id.joined_on
    table tasks 5000 rows
      id key
      project_id ref projects 1 or more each
      assignee_id ref users where tenant_id is project_id.tenant_id optional
      parent_id ref tasks where project_id is project_id optional 70% empty
    """
  made = invented(description, u64(each(1..=3)))
  expect empty_count(made, "tasks.assignee_id") == 1000
  expect empty_count(made, "tasks.parent_id") == 3500
  expect looked_up(made, "projects.owner_id", "users.tenant_id")
    == values(made, "projects.tenant_id")

  tenants = looked_up(made, "tasks.project_id", "projects.tenant_id")
  for row, tenant in looked_up(made, "tasks.assignee_id", "users.tenant_id") {
    expect tenant == "" or tenant == tenants[row]
  }

  projects = values(made, "tasks.project_id")
  parents_projects = looked_up(made, "tasks.parent_id", "tasks.project_id")
  for row, parent in values(made, "tasks.parent_id") {
    if parent.to_int() is some(id) { expect id <= row and parents_projects[row] == projects[row] }
  }
}

test "every department has a head who works there" (seed: u64) {
  for (rows, uses) in [(30, "3 to 12 each"), (4, "")] {
    description = """
      table departments 4 rows
        id key
        head_id ref employees where department_id is id unique optional 0% empty
      table employees {rows} rows
        id key
        department_id ref departments {uses}
      """
    made = invented(description, seed)
    expect looked_up(made, "departments.head_id", "employees.department_id") == ["1", "2", "3", "4"]
  }
}

// How many addresses have no customer, how many orders have none, and how many have no address.
fn empty_counts(owner: Str, customer: Str, address: Str, seed: u64) -> List<Int> {
  description = """
    table customers 50 rows
      id key
    table addresses 20 rows
      id key
      customer ref customers {owner}
    table orders 100 rows
      customer ref customers {customer}
      address ref addresses where customer is customer {address}
    """
  made = invented(description, seed)
  ["addresses.customer", "orders.customer", "orders.address"].map(path => empty_count(made, path))
}

test "a share is kept where rows qualify, and gives way before those that it reads" (seed: u64) {
  expect empty_counts("", "", "optional", seed) == [0, 0, 20]
  expect empty_counts("optional 50% empty", "", "", seed) == [10, 0, 0]
  expect empty_counts("", "optional 50% empty", "optional", seed) == [0, 50, 50]
  expect empty_counts("", "2 each", "optional", seed) == [0, 0, 60]
  expect empty_counts("optional 100% empty", "", "optional", seed) == [20, 0, 100]
  expect empty_counts("optional 100% empty", "", "", seed) == [19, 0, 0]
}

test "all but the first row of each family can have a parent" (seed: u64) {
  description = """
    table teams 5 rows
      id   key
    table staff 200 rows
      id   key
      team ref teams
      next ref staff where team is team unique optional 0% empty
    """
  expect empty_count(invented(description, seed), "staff.next") == 5
}

test "each of many customers and each of their addresses gets an order, with none to spare" {
  expect complaint("""
    table customers 1500 rows
      id key
    table addresses 3000 rows
      id key
      customer ref customers
    table orders 3000 rows
      customer ref customers 1 or more each
      address ref addresses 1 or more each where customer is customer
    """)
    == "accepted"
}

test "meeting one condition doesn't leave another broken" (seed: u64) {
  description = """
    table a 2 rows
      id key
    table b 3 rows
      id key
      a  ref a optional 50% empty
    table c 3 rows
      x  ref b
      y  ref b 1 or more each where a is not x.a and id is x
    """
  expect values(invented(description, seed), "b.a") == ["", "", ""]
}

test "a share gives way even where that takes several steps" (seed: u64) {
  description = """
    table a 3 rows
      id     key
      parent ref a where id is not id unique optional 100% empty
    table b 2 rows
      x      ref a
      y      ref a where parent is x unique
    """
  expect values(invented(description, seed), "a.parent") == ["", "1", "2"]
}
