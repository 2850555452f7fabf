# A task tracker in which nothing may cross from one tenant to another.

# These two refer to each other, and each tenant's admin is one of its own users.
table tenants 20 rows
  id          key
  admin_id    ref users where tenant_id is id optional 0% empty

table users 300 rows
  id          key
  tenant_id   ref tenants 1 or more each

table tasks 2000 rows
  id          key
  tenant_id   ref tenants
  author_id   ref users where tenant_id is tenant_id
  reviewer_id ref users where tenant_id is author_id.tenant_id and id is not author_id optional
  parent_id   ref tasks where tenant_id is tenant_id optional 70% empty
