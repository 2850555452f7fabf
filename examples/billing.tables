# Invoices that repeat what other tables say.

# These two refer to each other, so contact_id is filled in afterward, and its copies with it.
table accounts 50 rows
  code          pattern "A-###" key
  contact_id    ref people where account is code optional 10% empty
  contact_email copy contact_id.email

table people 200 rows
  id            key
  account       ref accounts 1 or more each
  email         email unique
  contact_id    copy account.contact_id

table products 50 rows
  id            key
  price         number 2.50 to 199.99

table invoices 500 rows
  id            key
  buyer_id      ref people
  account       copy buyer_id.account

table lines
  invoice_id    ref invoices 1 to 5 each
  product_id    ref products
  unit_price    copy product_id.price

table reminders 100 rows
  account       ref accounts
  contact_id    copy account.contact_id
