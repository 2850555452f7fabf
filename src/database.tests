import ./helpers { empty_count, filled_count, invented, looked_up, values }

test "every line has its product's price and name" (seed: u64) {
  description = """
    table products 50 rows
      id           key
      name         product
      price        number 2.50 to 199.99
      added_on     date 2024-01-01 to 2024-06-30
    table orders 100 rows
      id           key
    table lines
      order_id     ref orders 3 each
      product_id   ref products
      unit_price   copy product_id.price
      product_name copy product_id.name
      unique order_id, product_id
    """
  made = invented(description, seed)
  expect filled_count(made, "lines.unit_price") == 300
  expect values(made, "lines.unit_price") == looked_up(made, "lines.product_id", "products.price")
  expect values(made, "lines.product_name") == looked_up(made, "lines.product_id", "products.name")
}

test "a copy is empty just when its reference or its original is" (seed: u64) {
  description = """
    table users 30 rows
      id             key
      email          email unique
      phone          phone optional 50% empty
    table tasks 200 rows
      id             key
      assignee_email copy assignee_id.email
      assignee_phone copy assignee_id.phone
      assignee_id    ref users optional
    """
  made = invented(description, seed)
  expect empty_count(made, "tasks.assignee_email") == 40
  expect values(made, "tasks.assignee_email") == looked_up(made, "tasks.assignee_id", "users.email")
  expect values(made, "tasks.assignee_phone") == looked_up(made, "tasks.assignee_id", "users.phone")
}

test "a copy of a reference refers to the same row" (seed: u64) {
  description = """
    table tenants 5 rows
      code       pattern "T-###" key
    table projects 40 rows
      id         key
      tenant     ref tenants
    table tasks 1000 rows
      id         key
      project_id ref projects
      tenant     copy project_id.tenant
    """
  made = invented(description, seed)
  codes = values(made, "tenants.code")
  expect values(made, "tasks.tenant").count(code => codes.has(code)) == 1000
  expect values(made, "tasks.tenant") == looked_up(made, "tasks.project_id", "projects.tenant")
}

test "a copy can come from another row of its own table" (seed: u64) {
  description = """
    table employees 100 rows
      id           key
      name         full_name
      manager_id   ref employees optional 10% empty
      manager_name copy manager_id.name
    """
  made = invented(description, seed)
  expect values(made, "employees.manager_name")
    == looked_up(made, "employees.manager_id", "employees.name")
}
