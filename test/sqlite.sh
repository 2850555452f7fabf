#!/bin/sh
# Loads the examples into SQLite, which checks each reference as its statement runs.
set -eu

if ! command -v sqlite3 > /dev/null; then
  echo "sqlite3 isn't installed" > "$SKIP_FILE"
  exit 0
fi

examples=$(dirname "$0")/../examples

expect_none() {
  found=$(sqlite3 loaded.db "SELECT count(*) FROM ($1)")
  [ "$found" = 0 ] || { echo "$found rows match: $1"; exit 1; }
}

# Takes an example's name and a seed.
load() {
  rm -rf loaded.db seed
  "$PROGRAM" "$examples/$1.tables" --out seed --seed "$2" > /dev/null
  sqlite3 -bail loaded.db ".read $examples/$1.sql" "PRAGMA foreign_keys = ON" ".read seed/inserts.sql"
}

# The CSV files hold what the statements leave in the database.
expect_same_csv() {
  for table in "$@"; do
    sqlite3 -header -separator , loaded.db "SELECT * FROM $table ORDER BY rowid" | diff - seed/$table.csv
  done
}

for seed in 1 2 3; do
  load shop $seed
  expect_none "SELECT 1 WHERE (SELECT count(*) FROM orders) != 500"
  expect_none "SELECT 1 FROM orders o
    WHERE (SELECT count(*) FROM order_lines WHERE order_id = o.id) NOT BETWEEN 2 AND 5"
  expect_none "SELECT 1 FROM orders o JOIN customers c ON c.id = customer_id
    WHERE placed_at <= joined_on || ' 00:00:00'"
  expect_none "SELECT 1 FROM employees e JOIN employees m ON m.id = e.mentor_id
    WHERE e.hired_on <= m.hired_on"
  expect_none "SELECT 1 FROM departments WHERE head_id IS NULL"
  expect_same_csv customers orders order_lines departments employees

  # Its two-column foreign keys would let an empty cell through, so those are counted.
  load tenants $seed
  expect_none "SELECT 1 FROM tenants WHERE admin_id IS NULL"
  expect_none "SELECT 1 WHERE (SELECT count(reviewer_id), count(parent_id) FROM tasks) != (1600, 600)"
  expect_same_csv tenants users tasks

  # So would these, so the copies that may be empty are compared with their originals.
  load billing $seed
  for table in people reminders; do
    expect_none "SELECT 1 FROM $table t JOIN accounts a ON a.code = t.account
      WHERE t.contact_id IS NOT a.contact_id"
  done
  expect_none "SELECT 1 WHERE (SELECT count(contact_email) FROM accounts) != 45"
  expect_same_csv accounts people invoices reminders
done
