#!/bin/sh
# Loads the example into SQLite, which checks each reference as its statement runs.
set -eu

if ! command -v sqlite3 > /dev/null; then
  echo "sqlite3 isn't installed" > "$SKIP_FILE"
  exit 0
fi

examples=$(dirname "$0")/../examples

expect_none() {
  found=$(sqlite3 shop.db "SELECT count(*) FROM ($1)")
  [ "$found" = 0 ] || { echo "$found rows match: $1"; exit 1; }
}

for seed in 1 2 3; do
  rm -f shop.db
  "$PROGRAM" "$examples/shop.tables" --out seed --seed $seed > /dev/null
  sqlite3 -bail shop.db ".read $examples/shop.sql" "PRAGMA foreign_keys = ON" ".read seed/inserts.sql"

  expect_none "SELECT 1 WHERE (SELECT count(*) FROM orders) != 500"
  expect_none "SELECT 1 FROM orders o
    WHERE (SELECT count(*) FROM order_lines WHERE order_id = o.id) NOT BETWEEN 2 AND 5"
  expect_none "SELECT 1 FROM orders o JOIN customers c ON c.id = customer_id
    WHERE placed_at <= joined_on || ' 00:00:00'"
  expect_none "SELECT 1 FROM employees e JOIN employees m ON m.id = e.mentor_id
    WHERE e.hired_on <= m.hired_on"
  expect_none "SELECT 1 FROM departments WHERE head_id IS NULL"

  # The CSV files hold what the statements leave in the database.
  for table in customers orders order_lines departments employees; do
    sqlite3 -header -separator , shop.db "SELECT * FROM $table ORDER BY rowid" | diff - seed/$table.csv
  done
done
