-- SQLite tables for billing.tables, which enforce its copies.
CREATE TABLE accounts (
  code TEXT PRIMARY KEY, contact_id INTEGER REFERENCES people, contact_email TEXT,
  UNIQUE (code, contact_id), CHECK ((contact_id IS NULL) = (contact_email IS NULL)),
  FOREIGN KEY (contact_id, contact_email) REFERENCES people (id, email)
);
CREATE TABLE people (
  id INTEGER PRIMARY KEY, account TEXT NOT NULL REFERENCES accounts, email TEXT NOT NULL,
  contact_id INTEGER REFERENCES people, UNIQUE (id, email), UNIQUE (id, account),
  FOREIGN KEY (account, contact_id) REFERENCES accounts (code, contact_id)
);
CREATE TABLE products (id INTEGER PRIMARY KEY, price NUMERIC NOT NULL, UNIQUE (id, price));
CREATE TABLE invoices (
  id INTEGER PRIMARY KEY, buyer_id INTEGER NOT NULL, account TEXT NOT NULL REFERENCES accounts,
  FOREIGN KEY (buyer_id, account) REFERENCES people (id, account)
);
CREATE TABLE lines (
  invoice_id INTEGER NOT NULL REFERENCES invoices, product_id INTEGER NOT NULL,
  unit_price NUMERIC NOT NULL, FOREIGN KEY (product_id, unit_price) REFERENCES products (id, price)
);
CREATE TABLE reminders (
  account TEXT NOT NULL REFERENCES accounts, contact_id INTEGER REFERENCES people,
  FOREIGN KEY (account, contact_id) REFERENCES accounts (code, contact_id)
);
