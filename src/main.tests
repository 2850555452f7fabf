// These tests run the real main on a simulated machine.
import server/scenarios { CommandResult, check_concurrent, read_file, run_command, write_file }

const pets = """
  table pets 2 rows
    id    key
    name  one_of "Rex, O'Neil"
    price number 1.50
    tame  boolean optional 100% empty
  """

fn with_tool(scene: fn()) {
  scenarios.run(main, autostart: false, files: [("pets", pets)], scene)
}

test "it writes a CSV file for each table, and the inserts" with scenarios {
  with_tool(() => {
    expect run_command("pets --out a/b") == CommandResult { stdout: "pets: 2 rows\n" }
    expect read_file("a/b/pets.csv")
      == "id,name,price,tame\n1,\"Rex, O'Neil\",1.50,\n2,\"Rex, O'Neil\",1.50,\n"
    expect read_file("a/b/inserts.sql") == """
      BEGIN;
      INSERT INTO "pets" ("id", "name", "price", "tame") VALUES (1, 'Rex, O''Neil', 1.50, NULL);
      INSERT INTO "pets" ("id", "name", "price", "tame") VALUES (2, 'Rex, O''Neil', 1.50, NULL);
      COMMIT;

      """
  })
}

test "a circle's optional reference is inserted empty, and filled in afterward" with scenarios {
  with_tool(() => {
    write_file(
      "circle",
      """
        table staff 1 row
          id   key
          team ref teams
        table teams 1 row
          id   key
          lead ref staff optional
        """,
    )
    expect run_command("circle --out o").stdout == """
      teams: 1 row
      staff: 1 row
      teams.lead is part of a circle, so it's filled in after the inserts

      """
    expect read_file("o/teams.csv") == "id,lead\n1,1\n"
    expect read_file("o/inserts.sql") == """
      BEGIN;
      INSERT INTO "teams" ("id", "lead") VALUES (1, NULL);
      INSERT INTO "staff" ("id", "team") VALUES (1, 1);
      UPDATE "teams" SET "lead" = 1 WHERE "id" = 1;
      COMMIT;

      """
  })
}

test "a condition in a circle adds no new kind of line to the summary" with scenarios {
  with_tool(() => {
    write_file(
      "heads",
      """
        table departments 4 rows
          id key
          head_id ref employees where department_id is id unique optional 0% empty
        table employees 30 rows
          id key
          department_id ref departments 3 to 12 each
        """,
    )
    summary = """
      departments: 4 rows
      employees: 30 rows
      departments.head_id is part of a circle, so it's filled in after the inserts

      """
    expect run_command("heads --out o") == CommandResult { stdout: summary }
  })
}

test "a copy is written where it's described, in the same way as its original" with scenarios {
  with_tool(() => {
    write_file(
      "visits",
      """
        table pets 1 row
          id    key
          name  one_of "Rex, O'Neil"
          price number 1.50
          note  one_of ""
          tame  boolean optional 100% empty
        table visits 1 row
          name  copy pet.name
          pet   ref pets
          price copy pet.price
          note  copy pet.note
          id    key
          tame  copy pet.tame
        """,
    )
    expect run_command("visits --out o") == CommandResult { stdout: "pets: 1 row\nvisits: 1 row\n" }
    expect read_file("o/visits.csv")
      == "name,pet,price,note,id,tame\n\"Rex, O'Neil\",1,1.50,\"\",1,\n"
    expect read_file("o/inserts.sql")?.lines()[2]
      == `INSERT INTO "visits" ("name", "pet", "price", "note", "id", "tame") `
        + "VALUES ('Rex, O''Neil', 1, 1.50, '', 1, NULL);"
  })
}

test "a description that's refused writes nothing" with scenarios {
  with_tool(() => {
    write_file("bad", "{pets}\ntable cars many")
    expect run_command("bad --out o") == CommandResult {
      exit_code: 1,
      stderr: "seedrows: bad:6: expected a count from 0 to 1000000000, but found `many`\n",
    }

    expect read_file("o/pets.csv") is none
  })
}

test "files that can't be read or written have their own exit codes" with scenarios {
  with_tool(() => {
    expect run_command("x --out o")
      == CommandResult { exit_code: 2, stderr: "seedrows: x: no such file or folder\n" }
    expect run_command("pets --out o --seed -1").exit_code == 2
    write_file("taken", "")
    expect run_command("pets --out taken").exit_code == 3
  })
}

test "the output never replaces the description" with scenarios {
  with_tool(() => {
    name = each("pets.csv", "inserts.sql")
    write_file(name, pets)
    expect run_command("{name} --out .")
      == CommandResult { exit_code: 2, stderr: "seedrows: the output would replace {name}\n" }
    expect read_file(name) == pets
  })
}

test "a run that fails leaves no new file beside an old one" with scenarios {
  with_tool(() => {
    write_file("o/pets.csv", "old")
    write_file("o/inserts.sql/in-the-way", "")
    expect run_command("pets --out o").exit_code == 3
    expect read_file("o/pets.csv") is none
  })
}

test "two runs into one folder act as if one ran after the other" with scenarios {
  with_tool(() => {
    write_file("dice", "table dice 9 rows\nroll number 1 to 6")
    check_concurrent("dice --out o --seed 1", "dice --out o --seed 2")
  })
}

fn dice_files(folder: Str) -> List<Text?> {
  ["red.csv", "blue.csv", "inserts.sql"].map(name => read_file("{folder}/{name}"))
}

test "a run that's cut short leaves whole files, and no new one beside an old one" with scenarios {
  with_tool(() => {
    write_file(
      "dice",
      "table red 9 rows\nroll number 1 to 6\ntable blue 9 rows\nroll number 1 to 6",
    )
    expect run_command("dice --out o --seed 1").exit_code == 0
    expect run_command("dice --out new --seed 2").exit_code == 0
    (before, after) = (dice_files("o"), dice_files("new"))

    exit_code = simulate(() => run_command("dice --out o --seed 2").exit_code)
    left = dice_files("o")
    expect exit_code != 0 or left == after
    expect left.all(file => file is none or before.has(file))
      or left.all(file => file is none or after.has(file))
  })
}

fn run_on(description: Str) -> CommandResult {
  write_file("in.tables", description)
  run_command("in.tables --out out")
}

test "the summary gives the counts that were chosen" with scenarios {
  with_tool(() => {
    lines = """
      table orders 100 rows
        id key
      table lines
        order_id ref orders 2 to 5 each
        sku pattern "SKU-##"
        unique order_id, sku
      """
    expect run_on(lines) == CommandResult { stdout: "orders: 100 rows\nlines: 350 rows\n" }

    deliveries = """
      table days 366 rows
        day date 2024-01-01 to 2024-12-31 key
      table deliveries 30 to 5000 rows
        ordered ref days unique
        delivered date 2024-01-01 to 2024-01-31 after ordered.day
      """
    expect run_on(deliveries) == CommandResult { stdout: "days: 366 rows\ndeliveries: 30 rows\n" }
  })
}

test "a tree with a short gap is accepted, and stays near its first row's date" with scenarios {
  with_tool(() => {
    description = """
      table employees 5000 rows
        id key
        boss ref employees optional 0% empty
        hired date 2020-01-01 to 2024-12-31 after boss.hired by 1 to 30 days
      """
    expect run_on(description) == CommandResult { stdout: "employees: 5,000 rows\n" }
    expect read_file("out/employees.csv")?.count(",2020-") == 5000
  })
}

fn expect_refused(description: Str, message: Str) {
  outcome = run_on(description)
  expect outcome.exit_code == 1 and outcome.stdout == ""
  expect outcome.stderr.contains(message)
}

test "conflicts of dates or counts exit with 1, and so does giving up" with scenarios {
  with_tool(() => {
    dates = """
      table orders 10 rows
        placed date 2024-03-01 to 2024-03-31
        shipped date 2024-03-01 to 2024-03-07 after placed by 7 to 9 days
      """
    expect_refused(dates, "these dates can't all hold")

    counts = """
      table orders 600000000 rows
        id key
      table lines
        order_id ref orders 2 to 5 each
      """
    expect_refused(counts, "lines has at most 1,000,000,000 rows, as every table does")

    conditions = """
      table accounts 1 row
        id key
      table transfers 2 rows
        from_id ref accounts
        to_id ref accounts where id is not from_id
      """
    expect_refused(conditions, "though there may be some")
  })
}

test "a mistake in a condition is named before one in an `after`" with scenarios {
  with_tool(() => {
    description = """
      table users 5 rows
        id key
        seen date after joined by 1 day
      table posts 5 rows
        author ref users where id is editor
      """
    expect_refused(description, "in.tables:5: posts has no column called editor")
  })
}
