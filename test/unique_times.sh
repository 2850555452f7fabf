#!/bin/sh
# Unique timestamps that follow other dates. Each run takes a second or two, and would take minutes
# if its time grew with the square of the rows.
set -eu

run() {
  cat > in.tables
  timeout 40 "$PROGRAM" in.tables --out out > summary || {
    echo "exit code $? for:"
    cat in.tables
    exit 1
  }
}

# There are too few countries and days for all the flights that should have an order.
flights() {
  run <<END
table orders 20000 rows
  id      key
  placed  date 2020-01-01 to 2020-12-31
table flights 20000 rows
  order   ref orders optional 10% empty
  country country
  $1
  unique country, at
END
}

flights 'at timestamp after order.placed by 2 days'
test "$(grep -c '^[0-9].* 00:00:00$' out/flights.csv)" -gt 10000
