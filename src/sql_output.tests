// Loads the SQL for whole descriptions into a plain model of a database.
import random
import ./helpers { invented }
import ./csv_output
import ./model { draw_accepted, load, statements }
import ./samples { describe, describe_table }

test "the SQL loads and meets every wish" (seed: u64) {
  var rng = random.new(seed)
  for _ in 0..10 {
    tables = draw_accepted(edit rng, seed)
    expect model.flaw(tables, seed) == none
  }
}

fn csv_field(literal: Str) -> Text {
  if literal == "NULL" { return "" }
  quoted_text = literal.strip_prefix("'") else return literal
  text = quoted_text.trim_suffix("'").replace("''", "'")
  if text == "" or text.has(',') or text.has('"') {
    "\"{text.replace("\"", "\"\"")}\""
  } else {
    text
  }
}

test "the CSV files hold what the SQL leaves in the database" (seed: u64) {
  var rng = random.new(seed)
  var tables = draw_accepted(edit rng, seed)
  if each(false, true) { samples.add_copies(edit rng, edit tables) }
  made = invented(describe(tables), seed)
  for index, rows in load(tables, statements(describe(tables), seed)) {
    var file = List<u8>()
    csv_output.write(made, index, bytes => file.extend(bytes))
    heading = model.column_names(tables[index])
    lines = ([heading] + rows).map(row => "{row.map(value => csv_field(value)).join(",")}\n")
    expect file.utf8() == lines.join("")
  }
}

test "unrelated tables change no statement of the others" (seed: u64) {
  var rng = random.new(seed)
  ours = draw_accepted(edit rng, seed)
  theirs = draw_accepted(edit rng, seed, each("a", "z"))

  // Each of their tables goes before, between or after ours.
  var parts = ours.map(table => describe_table(ours, table))
  for table in theirs {
    parts.insert(rng.below(parts.size + 1), describe_table(theirs, table))
  }

  expect statements(parts.join(""), seed).filter(is_about_ours)
    == statements(describe(ours), seed).filter(is_about_ours)
}

fn is_about_ours(statement: Text) -> Bool { model.is_about(statement, "t") }

test "the order of the tables in the file changes no row" (seed: u64) {
  var rng = random.new(seed)
  tables = draw_accepted(edit rng, seed)
  var parts = tables.map(table => describe_table(tables, table))
  rng.shuffle(edit parts)
  expect load(tables, statements(parts.join(""), seed))
    == load(tables, statements(describe(tables), seed))
}

test "a table outside a circle loads after the reference that it copies is filled in" {
  description = """
    table reports 1 row
      team ref teams
      lead copy team.lead
    table teams 1 row
      id   key
      lead ref staff optional
    table staff 1 row
      id   key
      team ref teams
    """
  expect statements(description, 1)[1..5] == [
    `INSERT INTO "teams" ("id", "lead") VALUES (1, NULL);`,
    `INSERT INTO "staff" ("id", "team") VALUES (1, 1);`,
    `UPDATE "teams" SET "lead" = 1 WHERE "id" = 1;`,
    `INSERT INTO "reports" ("team", "lead") VALUES (1, 1);`,
  ]
}

test "a copy is set along with a reference that waits, or last if it copies one in its circle" {
  description = """
    table teams 1 row
      id        key
      lead      ref staff optional
      lead_name copy lead.name
      lead_team copy lead.team
    table staff 1 row
      id        key
      name      one_of "Ann"
      team      ref teams
      lead      copy team.lead
    """
  expect statements(description, 1) == [
    "BEGIN;",
    `INSERT INTO "teams" ("id", "lead", "lead_name", "lead_team") VALUES (1, NULL, NULL, NULL);`,
    `INSERT INTO "staff" ("id", "name", "team", "lead") VALUES (1, 'Ann', 1, NULL);`,
    `UPDATE "teams" SET "lead" = 1, "lead_name" = 'Ann', "lead_team" = 1 WHERE "id" = 1;`,
    `UPDATE "staff" SET "lead" = 1 WHERE "id" = 1;`,
    "COMMIT;",
  ]
}

fn updates(first: Str, second: Str) -> List<Text> {
  description = """
    table {first}
    table {second}
    table staff 1 row
      id   key
      team ref teams
      site ref sites
    """
  statements(description, 1).filter(line => line.starts_with("UPDATE"))
}

test "where both wait, a copy is set with its reference only if its original came first" {
  teams = "teams 1 row\nid key\nlead ref staff optional\nsite ref sites"
  sites = "sites 1 row\nid key\nteam ref teams optional\nlead copy team.lead"
  expect updates(teams, sites) == [
    `UPDATE "teams" SET "lead" = 1 WHERE "id" = 1;`,
    `UPDATE "sites" SET "team" = 1, "lead" = 1 WHERE "id" = 1;`,
  ]
  expect updates(sites, teams) == [
    `UPDATE "sites" SET "team" = 1 WHERE "id" = 1;`,
    `UPDATE "teams" SET "lead" = 1 WHERE "id" = 1;`,
    `UPDATE "sites" SET "lead" = 1 WHERE "id" = 1;`,
  ]
}
