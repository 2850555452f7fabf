-- SQLite tables for shop.tables, which enforce its keys and its order within a row.
CREATE TABLE customers (
  id INTEGER PRIMARY KEY, name TEXT NOT NULL, email TEXT NOT NULL UNIQUE, phone TEXT,
  city TEXT NOT NULL, joined_on TEXT NOT NULL
);
CREATE TABLE products (
  sku TEXT PRIMARY KEY, name TEXT NOT NULL UNIQUE, price NUMERIC NOT NULL, in_stock BOOLEAN NOT NULL
);
CREATE TABLE orders (
  id INTEGER PRIMARY KEY, customer_id INTEGER NOT NULL REFERENCES customers,
  packed_by TEXT REFERENCES employees, channel TEXT NOT NULL, placed_at TEXT NOT NULL,
  paid_at TEXT CHECK (paid_at > placed_at),
  shipped_on TEXT CHECK (shipped_on IS NULL OR (paid_at IS NOT NULL AND shipped_on > paid_at)),
  note TEXT
);
CREATE TABLE order_lines (
  id INTEGER PRIMARY KEY, order_id INTEGER NOT NULL REFERENCES orders,
  sku TEXT NOT NULL REFERENCES products, quantity INTEGER NOT NULL, UNIQUE (order_id, sku)
);
CREATE TABLE departments (
  id INTEGER PRIMARY KEY, name TEXT NOT NULL UNIQUE, head_id TEXT UNIQUE REFERENCES employees
);
CREATE TABLE employees (
  id TEXT PRIMARY KEY, first_name TEXT NOT NULL, last_name TEXT NOT NULL,
  department_id INTEGER NOT NULL REFERENCES departments, mentor_id TEXT REFERENCES employees,
  hired_on TEXT NOT NULL
);
