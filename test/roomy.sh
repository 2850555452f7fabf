#!/bin/sh
# Conditions with room to spare, on many rows. Each run takes a few seconds at most.
set -eu

. "$(dirname "$0")/helpers"
time_limit=60

# Prints the different values in a column of a table, if at least so many rows have them.
used() {
  tail -n +2 "out/$1.csv" | cut -d, -f"$2" | sort | uniq -c | awk -v least="${3:-1}" '$1 >= least { print $2 }'
}

run <<END
table tenants 400 rows
  id      key
table teams 200 rows
  id      key
  tenant  ref tenants
table projects 2000 rows
  id      key
  tenant  ref tenants
  team    ref teams where tenant is tenant
table comments 40000 rows
  tenant  ref tenants
  project ref projects where tenant is tenant
END
test "$(used comments 1)" = "$(used teams 2)"

run <<END
table customers 200 rows
  id       key
table accounts 300 rows
  id       key
  owner_id ref customers 1 to 3 each
table transfers 10000 rows
  from_id  ref accounts
  to_id    ref accounts where owner_id is from_id.owner_id and id is not from_id
  owner    copy from_id.owner_id
END
test "$(used transfers 3)" = "$(used accounts 2 2)"

run <<END
table customers 20000 rows
  id       key
table addresses 30000 rows
  id       key
  customer ref customers 1 to 3 each
table orders 400000 rows
  customer ref customers
  ship     ref addresses where customer is customer
  bill     ref addresses where customer is customer and id is not ship
END
test "$(used orders 1)" = "$(used addresses 2 2)"

run <<END
table customers 100000 rows
  id       key
table cards 20000 rows
  id       key
  owner    ref customers unique optional 50% empty
table purchases 400000 rows
  customer ref customers
  card     ref cards 1 or more each where owner is customer
END
test "$(grep -c ',[0-9]' out/cards.csv)" -eq 20000
