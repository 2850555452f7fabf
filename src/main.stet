// seedrows FILE --out DIR [--seed N]
//
// Reads a description of tables, and writes invented rows for them as CSV and SQL.
import cli
import io
import system
import ./audit
import ./csv_output
import ./database { Database }
import ./date_order
import ./invent
import ./parse
import ./schema { Place }
import ./sql_output

// Fills related tables with invented rows, and writes them as CSV files and SQL inserts.
data Options {
  file: cli.File,  // the description of the tables
  out: cli.File,   // the folder for TABLE.csv and inserts.sql
  seed: u64 = 1,   // the same seed gives the same rows
}

Options is cli.Cli { file as "FILE", out as "-o --out DIR", seed as "-s --seed" }

table Exit     | code: u8 {
  refused      | 1
  bad_input    | 2
  write_failed | 3
}

fn sql_path(folder: Path) -> Path { "{folder}/inserts.sql" }

fn csv_path(folder: Path, table: Str) -> Path { "{folder}/{table}.csv" }

fn output_paths(database: Database, folder: Path) -> List<Path> {
  var paths = database.schema.tables.map(table => csv_path(folder, table.name))
  paths.push(sql_path(folder))
  paths
}

fn would_replace(input: Path, folder: Path, database: Database) -> Bool {
  output_paths(database, folder).any(path => io.is_same_file(input, path))
}

// The references in one run's files don't match another's. So runs take turns, and the old files go
// first, in case this run is cut short.
fn save(database: Database, folder: Path) {
  proved require database.is_loadable()

  // Nothing is written but rows that passed the audit.
  proved require audit.flaw(database, date_order.orders(database.schema)) is none

  io.make_folders(folder)
  _lock = io.lock("{folder}/")
  for path in output_paths(database, folder) { io.remove(path) }
  for index, table in database.schema.tables {
    io.save_with(csv_path(folder, table.name), add => csv_output.write(database, index, add))
  }

  io.save_with(sql_path(folder), add => sql_output.write(database, add))
}

// Lists the tables in the order that they load, and what's filled in afterward.
fn print_summary(database: Database) {
  for table in database.plan.order {
    rows = database.tables[table].count.with_noun("row", "rows")
    Console.print("{database.schema.tables[table].name}: {rows}")
  }

  for link in database.plan.deferred {
    path = database.schema.path(Place { table: link.table, column: link.column })
    Console.print("{path} is part of a circle, so it's filled in after the inserts")
  }
}

fn report(exit: Exit, message: Str) -> u8 {
  io.print_error("seedrows: {message}")
  exit.code
}

fn main() -> u8 {
  options = cli.read<Options>("seedrows") catch e { return cli.report(e) }
  text = io.read_text(options.file.path()) catch e { return report(:bad_input, e.unquoted()) }
  database = invent.database(parse.schema(text), options.seed) catch refused {
    return report(:refused, refused.message(options.file.text()))
  }

  {
    if would_replace(options.file.path(), options.out.path(), database) {
      return report(:bad_input, "the output would replace {options.file.text()}")
    }

    save(database, options.out.path())
  } catch e {
    return report(:write_failed, e.unquoted())
  }

  print_summary(database)
  0
}
