# A small shop, with its staff.

table customers 200 rows
  id          key
  name        full_name
  email       email unique
  phone       phone optional 40% empty
  city        city
  joined_on   date 2022-01-01 to 2024-12-31

table products 40 to 60 rows
  sku         pattern "??-####" key
  name        product unique
  price       number 2.50 to 199.99
  in_stock    boolean

table orders 500 rows
  id          key
  customer_id ref customers 0 to 10 each
  packed_by   ref employees optional
  channel     one_of "web", "app", "phone"
  placed_at   timestamp 2023-01-01 to 2024-12-31 after customer_id.joined_on
  paid_at     timestamp after placed_at by 1 minute to 2 hours optional 5% empty
  shipped_on  date after paid_at by 1 to 5 days optional 10% empty
  note        sentence optional 80% empty

# This table's count follows from that of the orders.
table order_lines
  id          key
  order_id    ref orders 2 to 5 each
  sku         ref products
  quantity    number 1 to 9
  unique order_id, sku

# These two refer to each other, so head_id is filled in after both are loaded.
table departments 4 rows
  id          key
  name        one_of "Sales", "Support", "Warehouse", "Finance" unique
  head_id     ref employees unique optional 0% empty

table employees
  id            uuid key
  first_name    first_name
  last_name     last_name
  department_id ref departments 3 to 12 each
  mentor_id     ref employees 0 to 3 each optional
  hired_on      date 2015-01-01 to 2022-12-31 after mentor_id.hired_on
