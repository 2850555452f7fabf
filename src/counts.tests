import ./helpers { complaint, invented }

fn counts(description: Str, seed: u64 = 1) -> List<Count> {
  invented(description, seed).tables.map(rows => rows.count)
}

test "the seed picks a count from a range" {
  picked = List.filled_by(40, seed => counts("table t 2 to 4 rows\nid key", u64(seed))[0])
  expect Set.of(picked).keys().sorted() == [2, 3, 4]
}

test "rows that require a row of an empty table are refused" {
  expect complaint("table a 0 rows\nid key\ntable b 1 to 5 rows\na ref a") == """
    f: these counts can't all hold:
      f:1: a has at most 0 rows
      f:3: b has at least 1 row
      f:4: b.a requires a row of a
    """
}
