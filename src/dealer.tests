import ./helpers { distinct, empty_count, invented, values }

const pets = """
  table pets 200 rows
    id      key
    weight  number -0.1 to 0.1
    tame    boolean
    species one_of "cat", "dog" optional 25% empty
  """

test "each column holds all of its kind's values, and no others" (seed: u64) {
  made = invented(pets, seed)
  expect values(made, "pets.id") == List.filled_by(200, row => "{row + 1}")
  expect distinct(values(made, "pets.weight")) == ["-0.1", "0.0", "0.1"]
  expect distinct(values(made, "pets.tame")) == ["false", "true"]
  expect distinct(values(made, "pets.species")) == ["", "cat", "dog"]
  expect empty_count(made, "pets.species") == 50
}

test "the seed decides the rows" {
  expect invented(pets, 7) == invented(pets, 7)
  expect invented(pets, 7) != invented(pets, 8)
}

test "another table or column leaves a column as it was" {
  larger = "table cars 9 rows\ntame boolean\n{pets.replace("id ", "old boolean\nid ")}"
  expect values(invented(larger), "pets.tame") == values(invented(pets), "pets.tame")
}

test "the widest range of numbers can be drawn from" {
  made = invented("table t 50 rows\nn number -999999999999999999 to 999999999999999999")
  expect distinct(values(made, "t.n")).size == 50
}

const people = """
  table t 30 rows
    first   first_name
    last    last_name
    name    full_name
    email   email optional
    contact full_name
  """

test "a row's names and email belong to one person" (seed: u64) {
  made = invented(people, seed)
  for row, name in values(made, "t.name") {
    expect name == "{values(made, "t.first")[row]} {values(made, "t.last")[row]}"
    email = values(made, "t.email")[row]
    expect email == "" or email.starts_with(name.lower_ascii().replace(" ", ".").replace("'", ""))
  }

  expect values(made, "t.contact") != values(made, "t.name")
}

test "codes follow their patterns" {
  made = invented("table t 100 rows\nsku pattern \"S#\"\nphone phone\nid uuid")
  expect distinct(values(made, "t.sku")) == List.filled_by(10, digit => "S{digit}")
  expect values(made, "t.phone").all(phone => phone.starts_with("555-") and phone.size == 12)
  expect values(made, "t.id").all(id => id.size == 36 and id[14] == '4')
}

test "a unique column never repeats, even when it uses every value" (seed: u64) {
  for kind in ["number 1 to 100", "pattern \"##\"", "country", "first_name", "uuid", "serial"] {
    expect distinct(values(invented("table t 100 rows\nc {kind} unique", seed), "t.c")).size == 100
  }
}

test "there are more unique names and emails than people" {
  made = invented("table t 6000 rows\nc {each("full_name", "email", "username")} unique")
  expect distinct(values(made, "t.c")).size == 6000
}

test "unique words are numbered only once they run out" {
  expect values(invented("table t 30 rows\nc country unique"), "t.c").all(c => not c.has('2'))
}

test "an optional unique column is empty once its values run out" {
  made = invented("table t 4 rows\nc boolean unique optional 0% empty")
  expect values(made, "t.c").sorted() == ["", "", "false", "true"]
}

fn pairs(first: Str, second: Str, rows: Int, seed: u64) -> List<Text> {
  made = invented("table t {rows} rows\na {first}\nb {second}\nunique a, b", seed)
  seconds = values(made, "t.b")
  firsts = values(made, "t.a")
  List.filled_by(rows, row => "{firsts[row]}/{seconds[row]}")
}

test "a unique list never repeats, even when it uses every combination" (seed: u64) {
  expect distinct(pairs("number 1 to 6", "number 1 to 4", 24, seed)).size == 24
  expect distinct(pairs("boolean", "country", 100, seed)).size == 100
  expect distinct(pairs("boolean", "email", 100, seed)).size == 100
}

test "a unique list numbers its words only if it has to" {
  expect pairs("first_name", "last_name", 1000, 1).all(name => not name.has(' '))
}

test "dates and timestamps cover their ranges" (seed: u64) {
  made = invented("table t 3 rows\nday date 2024-02-28 to 2024-03-01 unique", seed)
  expect values(made, "t.day").sorted() == ["2024-02-28", "2024-02-29", "2024-03-01"]

  times = values(invented("table t 300 rows\nat timestamp 1969-12-31", seed), "t.at")
  expect times.all(at => at.starts_with("1969-12-31 "))
  expect times.any(at => at < "1969-12-31 03") and times.any(at => at > "1969-12-31 21")
}

test "every kind of words varies from row to row" {
  made = invented("table t 100 rows\nc {each(words.Topic.all).name}")
  expect distinct(values(made, "t.c")).size > 20
}

test "a unique list can have no rows" { expect pairs("boolean", "city", 0, 1).is_empty() }
