import ./parse

const description = """
  table pets 1 row
    owner ref people
  table cars 1 row
    id    key
  table people 1 row
    id    key
  table homes 1 row
    owner ref people optional
  """

test "tables are related through references in either direction" {
  expect groups(parse.schema(description)).sorted() == [[0, 2, 3], [1]]
}

test "a group's references lead to the same tables as before" {
  part = only(parse.schema(description), [0, 2, 3])
  expect references.links(part).map(link => part.tables[link.target].name) == ["people", "people"]
}
