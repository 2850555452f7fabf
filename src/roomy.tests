// Descriptions with plenty of room are accepted, and their rows spread over the targets that
// qualify. The audit has seen that the rows of an accepted description meet it.
import ./helpers { distinct, invented, values }

test "projects and comments spread over the tenants that have a team, under either name" {
  name = each("comments", "tasks")
  description = """
    table tenants 20 rows
      id key
    table teams 10 rows
      id key
      tenant ref tenants
    table projects 100 rows
      id key
      tenant ref tenants
      team ref teams where tenant is tenant
    table {name} 2000 rows
      tenant ref tenants
      project ref projects where tenant is tenant
    """
  made = invented(description, u64(each(1..=3)))
  with_team = distinct(values(made, "teams.tenant"))
  expect with_team.size >= 5
  expect distinct(values(made, "projects.tenant")) == with_team
  expect distinct(values(made, "{name}.tenant")) == with_team
}
