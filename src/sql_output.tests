// Generates whole descriptions, and loads their SQL into a plain model of a database.
import ./helpers { complaint, invented }

type Small = Int where 0 <= it <= 3

data SampleReference { target: Small, is_optional: Bool, is_unique: Bool, uses: (Small, Small)? }
data SampleTable { least: Small, extra: Small, references: SampleReferences, is_dated: Bool }
type SampleReferences = List<SampleReference> where it.size <= 3
type Sample = List<SampleTable> where 1 <= it.size <= 4

// Required references only lead to lower numbers, so that most samples can be loaded. Optional ones
// lead anywhere, and so form circles.
fn settled(sample: Sample) -> List<SampleTable> {
  var tables: List<SampleTable> = copy sample
  for index in 0..tables.size {
    for edit reference in tables[index].references {
      reference.target %= sample.size
      if reference.target >= index { reference.is_optional = true }
    }
  }

  tables
}

// The reference whose row's date this table's date has to follow.
fn followed(tables: [SampleTable], index: Size) -> Int? {
  if not tables[index].is_dated { return none }
  tables[index].references.find_where(reference => reference.target <= index)
}

// Each table's columns are its key, its date and then its references.
fn describe(tables: [SampleTable], index: Size, prefix: Str = "t") -> Text {
  table = tables[index]
  after = followed(tables, index).map(at => " after r{at}.day") else ""
  var text = "table {prefix}{index} {table.least} to {table.least + table.extra * 5} rows\n"
  text += "id number 10 to 40 key\nday date 2024-01-01 to 2024-01-09{after}\n"
  for at, reference in table.references {
    text += "r{at} ref {prefix}{reference.target}"
    if reference.uses is some((low, extra)) { text += " {low / 2} to {low / 2 + extra} each" }
    if reference.is_optional { text += " optional" }
    text += if reference.is_unique { " unique\n" } else { "\n" }
  }

  text
}

fn describe_all(tables: [SampleTable], prefix: Str = "t") -> Text {
  List.filled_by(tables.size, index => describe(tables, index, prefix)).join("")
}

fn statements(description: Str, seed: u64) -> List<Text> {
  var sql = List<u8>()
  write(invented(description, seed), bytes => sql.extend(bytes))
  (sql.utf8() else panic("SQL is text")).lines().map(line => "{line}")
}

fn digit_after(text: Str, marker: Str) -> Int {
  Int((text.cut_text(marker).1 else panic("no {marker} in {text}"))[0] - '0')
}

// Each table's rows, by key.
type Loaded = List<Map<Text, List<Text>>>

// Runs the statements one at a time, and checks each reference as its statement runs.
fn load(tables: [SampleTable], sql: [Text]) -> Loaded {
  var loaded = List.filled(tables.size, Map<Text, List<Text>>())
  for statement in sql[1..sql.size - 1] {
    index = digit_after(statement, "\"t")
    var row = List<Text>()
    if statement.cut_text("VALUES (").1 is some(values) {
      row = values.trim_suffix(");").split_text(", ").map(value => "{value}")
      expect not loaded[index].has(row[0])
    } else {
      ["UPDATE", _, "SET", column, "=", value, "WHERE", "\"id\"", "=", key] =
        statement.words().list() else panic("that's neither an insert nor an update: {statement}")
      row = loaded[index][key.trim_suffix(";")]
      row[2 + digit_after(column, "r")] = value
    }

    for at, reference in tables[index].references {
      value = row[2 + at]
      expect if value == "NULL" {
        reference.is_optional
      } else {
        loaded[reference.target].has(value)
      }
    }

    loaded[index][row[0]] = row
  }

  loaded
}

fn expect_wishes_met(tables: [SampleTable], loaded: Loaded) {
  for index, table in tables {
    rows = loaded[index].values()
    expect table.least <= rows.size <= table.least + table.extra * 5
    for at, reference in table.references {
      for key, target_row in loaded[reference.target] {
        referrers = rows.filter(row => row[2 + at] == key)
        if reference.is_unique { expect referrers.size <= 1 }
        if reference.uses is some((low, extra)) {
          expect low / 2 <= referrers.size <= low / 2 + extra
        }

        if followed(tables, index) == at { expect referrers.all(row => row[1] > target_row[1]) }
      }
    }
  }
}

test "the SQL loads and meets every wish, or else the counts are refused" (
  sample: Sample,
  seed: u64,
) {
  tables = settled(sample)
  sql = statements(describe_all(tables), seed) catch refused {
    expect refused is :conflict("these counts can't all hold", _)
    return
  }

  expect_wishes_met(tables, load(tables, sql))
}

test "unrelated tables change no statement of the others" (
  ours: Sample,
  theirs: Sample,
  seed: u64,
) {
  description = describe_all(settled(ours))
  unrelated = describe_all(settled(theirs), each("a", "z"))
  if complaint(description) != "accepted" or complaint(unrelated) != "accepted" { return }

  together = statements(each(unrelated + description, description + unrelated), seed)
  expect together.filter(line => line.contains(" \"t"))
    == statements(description, seed).filter(line => line.contains(" \"t"))
}

test "the order of the tables in the file changes no row" (sample: Sample, seed: u64) {
  tables = settled(sample)
  if complaint(describe_all(tables)) != "accepted" { return }
  backward = List.filled_by(tables.size, index => describe(tables, index)).reversed().join("")
  expect load(tables, statements(backward, seed))
    == load(tables, statements(describe_all(tables), seed))
}
