#!/bin/sh
# Runs the built program on a million rows, on a thousand tables, and on many rows with little room.
set -eu

examples=$(dirname "$0")/../examples

sed 's/ 200 rows/ 100000 rows/; s/ 500 rows/ 200000 rows/' "$examples/shop.tables" > tall.tables
"$PROGRAM" tall.tables --out tall > summary
grep -qx 'order_lines: 700,000 rows' summary
test "$(tail -n +2 tall/order_lines.csv | cut -d, -f2,3 | sort -u | wc -l)" -eq 700000
test "$(tail -n +2 tall/customers.csv | cut -d, -f3 | sort -u | wc -l)" -eq 100000

# Each table requires the one before it, and the first closes the circle.
awk 'BEGIN {
  print "table t0 10 to 20 rows\nid key\nlast ref t999 optional\nday date 2000-01-01 to 2009-12-31"
  for (n = 1; n < 1000; n++) {
    print "table t" n " 10 to 20 rows\nid key\nup ref t" n - 1 " 1 to 2 each"
    print "day date after up.day by 1 to 3 days"
  }
}' > wide.tables
"$PROGRAM" wide.tables --out wide > summary
test "$(grep -c ' rows$' summary)" -eq 1000
grep -q '^t0.last is part of a circle' summary

# No customer could get both gifts, and there are only just enough customers.
cat > crowded.tables <<END
table customers 100000 rows
  id       key
  joined   date 2020-01-01 to 2024-12-31
table welcome_gifts 250000 rows
  customer ref customers 0 to 5 each
  sent     date 2020-01-01 to 2020-03-31 after customer.joined
table holiday_gifts 250000 rows
  customer ref customers 0 to 5 each
  sent     date 2024-12-01 to 2024-12-31 after customer.joined by 1 to 5 days
END
"$PROGRAM" crowded.tables --out crowded > summary
test "$(grep -c ',2020-0[123]-' crowded/customers.csv)" -eq 50000
test "$(grep -c ',2024-1[12]-' crowded/customers.csv)" -eq 50000

# Each room is booked on every one of the 182 days that can be paid for.
cat > booked.tables <<END
table days 366 rows
  day  date 2024-01-01 to 2024-12-31 key
table rooms 1000 rows
  id   key
table bookings 182000 rows
  day  ref days
  room ref rooms
  paid date 2024-01-01 to 2024-07-01 after day.day
  unique day, room
END
"$PROGRAM" booked.tables --out booked > summary
test "$(tail -n +2 booked/bookings.csv | cut -d, -f1,2 | sort -u | grep -c '^2024-0[1-6]-')" -eq 182000

# Five gifts leave the other customers in every year. Each employee works all five days that the gap
# allows, and only as many orders are paid as have a shipment.
cat > following.tables <<END
table customers 200000 rows
  id       key
  joined   date 2020-01-01 to 2024-12-31
table gifts 5 rows
  customer ref customers
  sent     date 2024-12-01 to 2024-12-31 after customer.joined by 1 to 5 days
table employees 40000 rows
  id       key
  hired    date 2020-01-01 to 2024-12-31
table shifts 200000 rows
  employee ref employees
  day      date after employee.hired by 1 to 5 days
  unique employee, day
table orders 200000 rows
  id       key
  paid     date 2024-01-01 to 2024-12-31 optional 30% empty
table shipments 180000 rows
  order    ref orders unique
  sent     date after order.paid by 1 to 3 days
END
"$PROGRAM" following.tables --out following > summary
test "$(grep -c ',2020-' following/customers.csv)" -gt 39000
test "$(tail -n +2 following/shifts.csv | sort -u | wc -l)" -eq 200000
test "$(grep -c ',$' following/orders.csv)" -eq 20000

# Every order goes to its own customer's address, and at least nine in ten customers have an order.
cat > agreeing.tables <<END
table customers 100000 rows
  id          key
  joined_on   date 2020-01-01 to 2024-12-31
table addresses 200000 rows
  id          key
  customer_id ref customers 1 to 3 each
  street      street
table orders 500000 rows
  id          key
  customer_id ref customers
  address_id  ref addresses where customer_id is customer_id
  placed_at   timestamp 2020-01-01 to 2025-06-30 after customer_id.joined_on
END
"$PROGRAM" agreeing.tables --out agreeing > summary
test "$(awk -F, 'NR == FNR { owner[$1] = $2; next } owner[$3] == $2' \
  agreeing/addresses.csv agreeing/orders.csv | wc -l)" -eq 500000
test "$(tail -n +2 agreeing/orders.csv | cut -d, -f2 | sort -u | wc -l)" -ge 90000

# Everyone follows everyone else.
cat > pairs.tables <<END
table users 400 rows
  id       key
table follows 159600 rows
  follower ref users
  followed ref users where id is not follower
  unique follower, followed
END
"$PROGRAM" pairs.tables --out pairs > summary
test "$(awk -F, 'NR > 1 && $1 != $2' pairs/follows.csv | sort -u | wc -l)" -eq 159600

# Every line has its product's price, and every person their account's contact, which is in a circle.
sed 's/0 rows/0000 rows/; s/A-###/A-######/' "$examples/billing.tables" > copying.tables
"$PROGRAM" copying.tables --out copying > summary
grep -qx 'lines: 1,500,000 rows' summary
test "$(awk -F, 'NR == FNR { price[$1] = $2 ""; next } FNR > 1 && price[$2] == $3' \
  copying/products.csv copying/lines.csv | wc -l)" -eq 1500000
test "$(awk -F, 'NR == FNR { contact[$1] = $2; next } FNR > 1 && contact[$2] == $4' \
  copying/accounts.csv copying/people.csv | wc -l)" -eq 200000
test "$(grep -c '^UPDATE "people"' copying/inserts.sql)" -eq "$(grep -c '[0-9]$' copying/people.csv)"

# Each of a thousand tables copies the optional reference of the one before it.
awk 'BEGIN {
  print "table t0 10 rows\nid key\nup ref t0 optional"
  for (n = 1; n < 1000; n++) {
    print "table t" n " 10 rows\nid key\nup ref t" n - 1 " optional\nabove copy up.up"
  }
}' > chain.tables
"$PROGRAM" chain.tables --out chain > summary
test "$(grep -c ' rows$' summary)" -eq 1000
