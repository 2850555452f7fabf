#!/bin/sh
# Unique times that follow other dates. Each run takes a second or two, and would take minutes
# if its time grew with the square of the rows.
set -eu

. "$(dirname "$0")/helpers"
time_limit=40

# There are too few countries and days for all the flights that should have an order.
flights() {
  run <<END
table orders 20000 rows
  id      key
  placed  date 2020-01-01 to 2020-12-31
table flights 20000 rows
  order   ref orders optional 10% empty
  country country
  $1
  unique country, at
END
}

flights 'at timestamp after order.placed by 2 days'
test "$(grep -c '^[0-9].* 00:00:00$' out/flights.csv)" -gt 10000

# However a gap leaves a timestamp only a few times of each day.
flights 'at timestamp after order.placed by 36 hours'
flights 'booked date after order.placed by 1 day
  boarded timestamp after booked by 9 hours
  at timestamp after boarded by 30 minutes'

# Only one of a row's references is in its way, and the other has many targets to try.
run <<END
table users 6000 rows
  id      key
  joined  timestamp 2020-01-01 to 2024-12-31
table tickets 60000 rows
  id      key
  user    ref users
  parent  ref tickets optional 90% empty
  opened  timestamp 2024-12-01 to 2024-12-31 after user.joined
  due     timestamp after parent.opened by 1 to 30 days
  unique user, due, opened
table notes 60000 rows
  ticket  ref tickets
  day     date 2024-12-01 to 2024-12-31 after ticket.opened
END
test "$(grep -c '^[0-9]*,[0-9]*,,' out/tickets.csv)" -lt 55000

run <<END
table pilots 20000 rows
  id      key
  hired   date 2000-01-01 to 2000-12-31
table orders 100 rows
  id      key
  placed  date 2024-12-01 to 2024-12-20
table flights 40000 rows
  pilot   ref pilots
  order   ref orders optional 10% empty
  gate    number 1 to 30
  day     date 2015-01-01 to 2024-12-31 after pilot.hired, order.placed
  unique gate, day
END
