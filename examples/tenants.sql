-- SQLite tables for tenants.tables, which enforce its conditions.
CREATE TABLE tenants (
  id INTEGER PRIMARY KEY, admin_id INTEGER,
  FOREIGN KEY (id, admin_id) REFERENCES users (tenant_id, id)
);
CREATE TABLE users (
  id INTEGER PRIMARY KEY, tenant_id INTEGER NOT NULL REFERENCES tenants, UNIQUE (tenant_id, id)
);
CREATE TABLE tasks (
  id INTEGER PRIMARY KEY, tenant_id INTEGER NOT NULL REFERENCES tenants,
  author_id INTEGER NOT NULL, reviewer_id INTEGER CHECK (reviewer_id != author_id),
  parent_id INTEGER, UNIQUE (tenant_id, id),
  FOREIGN KEY (tenant_id, author_id) REFERENCES users (tenant_id, id),
  FOREIGN KEY (tenant_id, reviewer_id) REFERENCES users (tenant_id, id),
  FOREIGN KEY (tenant_id, parent_id) REFERENCES tasks (tenant_id, id)
);
