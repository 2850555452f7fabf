import ./helpers { complaint, distinct, invented, values }
import ./model

test "a reference holds keys of its table, which may be described later" (seed: u64) {
  made = invented("table pets 90 rows\nowner ref people\ntable people 3 rows\nid key", seed)
  expect distinct(values(made, "pets.owner")) == ["1", "2", "3"]
}

test "an optional reference to an empty table is empty" {
  made = invented("table pets 2 rows\nowner ref people optional\ntable people 0 rows\nid key")
  expect values(made, "pets.owner") == ["", ""]
}

test "a reference to its own table points to an earlier row" (seed: u64) {
  made = invented("table staff 20 rows\nid key\nboss ref staff optional 0% empty", seed)
  for row, boss in values(made, "staff.boss") {
    expect if row == 0 { boss == "" } else { boss.to_int() is some(id) and 1 <= id <= row }
  }
}

test complaint {
  "table a 1 row\nb ref b"          => "f:2: there's no table called b"
  "table a 1 row\nb ref a optional" => "f:2: a has no key to refer to"
}

test "a circle of required references is refused, with each of them named" {
  description = """
    table teams 2 rows
      id   key
      lead ref staff
    table staff 9 rows
      id   key
      desk ref desks
      team ref teams
    table desks 9 rows
      id   key
    """
  expect complaint(description) == """
    f: these references form a circle, so no row could be loaded first (make one optional):
      f:3: teams.lead requires a row of staff
      f:7: staff.team requires a row of teams
    """
}

fn uses(counts_and_reference: Str, seed: u64) -> List<Int> {
  made = invented("table a 10 rows\nid key\ntable b {counts_and_reference}", seed)
  values(made, "a.id").map(id => values(made, "b.a").count(other => other == id))
}

test "each row is referred to as often as was asked" (seed: u64) {
  expect uses("\na ref a 2 to 5 each", seed).all(times => 2 <= times <= 5)
  expect uses("12 rows\na ref a 1 or more each", seed).all(times => times >= 1)
}

test "a share of empty rows gives way to the demands" (seed: u64) {
  expect uses("40 rows\na ref a 3 or more each optional 90% empty", seed) == List.filled(10, 3)
  expect uses("40 rows\na ref a 0 to 2 each optional 0% empty", seed) == List.filled(10, 2)
}

test "an order's lines stay together" {
  made = invented("table orders 3 rows\nid key\ntable lines\norder ref orders 2 each")
  expect values(made, "lines.order") == ["1", "1", "2", "2", "3", "3"]
}

test "a key can be of any kind, even a reference" (seed: u64) {
  description = """
    table a 5 rows
      id uuid key
    table b
      a ref a 1 each key
    table c
      b ref b 1 each
    """
  made = invented(description, seed)
  expect distinct(values(made, "c.b")) == distinct(values(made, "a.id"))
}

test "a unique reference to its own table forms a chain" (seed: u64) {
  made = invented("table a 4 rows\nid key\nnext ref a unique optional 0% empty", seed)
  expect values(made, "a.next") == ["", "1", "2", "3"]
}

test "a circle that a condition closes is refused, with the references and the condition named" {
  expect complaint("""
    table departments 2 rows
      id key
      head_id ref employees where department_id is id
    table employees 6 rows
      id key
      department_id ref departments optional
    """)
    == """
      f: these references form a circle, so no row could be loaded first (make one optional):
        f:3: departments.head_id requires a row of employees
        f:3: departments.head_id refers to employees where department_id is id
        f:6: employees.department_id has to be filled in first, with a row of departments
      """
}

// The statements for two tables in a circle and any others, as their verbs and tables.
fn statement_order(lead: Str, team: Str, others: Str = "") -> List<Text> {
  staff = "table staff 1 row\nid key\nteam ref teams {team}"
  sql = model.statements("table teams 1 row\nid key\nlead ref staff {lead}\n{staff}\n{others}", 1)
  sql[1..sql.size - 1].map(line => {
    names = line.split('"').list()
    if line.starts_with("INSERT") { "{names[1]}" } else { "{names[1]}.{names[3]}" }
  })
}

test "the reference that waits is the one whose condition needs the other" {
  expect statement_order("where team is id optional", "optional")
    == ["teams", "staff", "teams.lead"]
  expect statement_order("optional", "where lead is id optional")
    == ["staff", "teams", "staff.team"]
}

test "a reference is filled in before the inserts that need it" {
  reviews = "table reviews 1 row\nauthor ref staff\nteam ref teams where lead is author"
  expect statement_order("optional", "", reviews) == ["teams", "staff", "teams.lead", "reviews"]
}

test "a reference waits for one of its own row that it needs" {
  expect statement_order("optional\nchair ref staff where id is lead optional", "")
    == ["teams", "staff", "teams.lead", "teams.chair"]
}

test "a reference waits if what it needs does, and leads back to its own table" {
  description = """
    table teams 1 row
      id     key
      lead   ref staff optional
      deputy ref staff where team is id optional
    table staff 1 row
      id     key
      team   ref teams optional
    """
  expect invented(description).plan.deferred.map(link => (link.table, link.column))
    == [(1, 1), (0, 2)]
}
